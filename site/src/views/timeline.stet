// The place in the piece, and the ways to move it.
import icons { Drawing }
import ../playback
import ../rules/revision { Stride }
import ../session
import ../takes
import ./command_button { CommandButton }
import ./deck_buttons { DeckButtons }
import ./strip { Strip }

pub view Timeline() {
  <section class="timeline" aria-label="Place in the piece">
    <StepButton stride={:pass_back} icon={icons.chevrons_left}/>
    <TapButtons/>
    <StepButton stride={:pass_forward} icon={icons.chevrons_right}/>
    <Strip/>
    <DeckButtons is_further_down={true}/>
    <button
      class="end-here on-felt"
      disabled={session.cut is none or playback.is_playing}
      on.click={takes.end_here()}
    >
      "End here"
    </button>
  </section>
}

// A phone's timeline is below its screen, so it shows these on the roll instead.
pub view TapButtons(is_on_roll: Bool = false) {
  <div class="taps" class.on-roll={is_on_roll}>
    <StepButton stride={:tap_back} icon={icons.chevron_left}/>
    <p class="place">"Tap {playback.place} " <span>"of {session.piece.chords.size}"</span></p>
    <StepButton stride={:tap_forward} icon={icons.chevron_right}/>
  </div>
}

view StepButton(stride: Stride, icon: Drawing) {
  // Any step stops a playback.
  live is_stuck = not playback.is_playing
    and revision.place_after(stride, session.place, session.piece.chords) == session.place

  <CommandButton
    class="step"
    shortcut={:step(stride)}
    icon={icon}
    is_greyed={@is_stuck}
    on.press={playback.step(stride)}
  />
}
