// The whole piece as a row of its passes, with a mark at the place.
import ../playback
import ../rules/revision
import ../session

// A pass is this many pixels wide, or wider if they all fit.
const pass_width = 112

// The narrowest strip has room for this many.
const always_in_view = 2

// A long piece has thousands of passes, so only those near the ones in view are drawn. The widest
// strip shows a third of these.
const most_drawn = 39

pub view Strip() {
  var scrolled = 0.0

  // A pass that has just been pressed is in view, and shouldn't slide from under the pointer.
  var pressed: Int? = none

  live game = session.piece.game
  live count = @game.finished.size + 1
  live first = (@scrolled / F64(pass_width) - F64(most_drawn / 3)).to_int_clamped(
    0,
    max(0, @count - most_drawn),
  )

  // The study that Show me plays has passes of its own.
  live at_place = if session.piece.chords.is_empty() { @game } else { playback.shown.game }
  live current = @at_place.finished.size
  live percent = 100 * @at_place.round.heard.size
    / if @at_place.round.second is none { 12 } else { 24 }

  task keep_place_in_view {
    run while @count > always_in_view
    restart on playback.place, @current

    loop {
      if @pressed != @current { Window.scroll("strip", (@current - 1) * pass_width, 0) }
      @pressed = none
      await Window.wait_for(["resize"])
    }
  }

  fn go_to(pass: Int) {
    @pressed = pass
    playback.go_to(revision.start_of(pass, session.piece.chords))
  }

  <div id="strip" class="strip" role="group" aria-label="Passes" on.scroll={@scrolled = event.left}>
    <div
      class.whole={@count <= most_drawn}
      style.--pass-width="{pass_width}px"
      style.width="{@count * pass_width}px"
      style.padding-left="{@first * pass_width}px"
    >
      for pass in @first..min(@first + most_drawn, @count) {
        title = (@game.finished.get(pass) else @game.round).main.form.title()
        <button
          class="plain"
          class.later={pass > @current}
          aria-current={pass == @current}
          on.click={go_to(pass)}
        >
          <span><b>"Pass {pass + 1}"</b> " {title}"</span>
          if pass == @current { <i style.left="{@percent}%"></i> }
        </button>
      }
    </div>
  </div>
}
