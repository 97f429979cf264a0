// Gets a screen ready for paper. Drawing 30 long chains in full takes seconds, so what's folded is
// only drawn once it's wanted.
import icons { Icon }

// Whether this screen has been printed, or is about to be.
pub var is_wanted = false

// This also listens for the browser's own command, so every screen that folds a chain needs one.
pub view PrintButton() {
  task await_command {
    on_exit(() => @is_wanted = false)
    loop {
      await Window.wait_for(["beforeprint"])
      @is_wanted = true
    }
  }

  <button
    on.click={
      @is_wanted = true
      await next_draw()
      Window.print()
    }
  >
    <Icon name={icons.printer}/>"Print"
  </button>
}
