// The place in the piece, and the ways to move it.
import icons { Icon }
import ../playback
import ../rules/revision { Stride }
import ../session
import ../takes
import ./deck_buttons { DeckButtons }
import ./strip { Strip }

pub view Timeline() {
  <section class="timeline" aria-label="Place in the piece">
    <StepButton stride={:pass_back} label="Back a pass" keys="[">
      <Icon name={icons.chevrons_left}/>
    </StepButton>
    <TapButtons/>
    <StepButton stride={:pass_forward} label="Forward a pass" keys="]">
      <Icon name={icons.chevrons_right}/>
    </StepButton>
    <Strip/>
    <DeckButtons is_further_down={true}/>
    <button
      class="end-here"
      disabled={session.cut is none or playback.is_playing}
      on.click={takes.end_here()}
    >
      "End here"
    </button>
  </section>
}

// A phone's timeline is below its screen, so it shows these on the roll instead.
pub view TapButtons(is_on_roll: Bool = false) {
  <div class="taps" class.on-roll={is_on_roll}>
    <StepButton stride={:tap_back} label="Back a tap" keys="Backspace">
      <Icon name={icons.chevron_left}/>
    </StepButton>
    <p class="place">"Tap {playback.place} " <span>"of {session.piece.chords.size}"</span></p>
    <StepButton stride={:tap_forward} label="Forward a tap" keys="Shift+Backspace">
      <Icon name={icons.chevron_right}/>
    </StepButton>
  </div>
}

view StepButton(stride: Stride, label: Str, keys: Str, children: view()) {
  // Any step stops a playback.
  live is_stuck = not playback.is_playing
    and revision.place_after(stride, session.place, session.piece.chords) == session.place

  // A button that was really disabled would lose the focus at each end of the piece.
  <button
    class="icon"
    aria-label={label}
    aria-disabled={@is_stuck}
    data-tip="{label} ({keys})"
    on.click={if not @is_stuck { playback.step(stride) }}
  >
    children()
  </button>
}
