// The title, and the buttons that act on the whole piece.
import icons { Icon }
import ../address

pub view Masthead() {
  <header class="masthead">
    <hgroup>
      <h1>"Twelve Card Piano"</h1>
      <p>"No note returns until all twelve are played."</p>
    </hgroup>
    <div class="tools">
      <button
        class="icon"
        aria-label="Copy link"
        data-tip="Copy a link to this piece"
        on.click={address.copy_link()}
      >
        <Icon name={icons.link}/>
      </button>
    </div>
  </header>
}
