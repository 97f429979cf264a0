// The button that saves a chain as a plan.
import icons { Icon }
import widgets/dialog
import widgets/toasts
import ../../src/advice { Question }
import ../../src/entry { Version }
import ../../src/plans
import ./forms { Field }

pub view SavePlan(question: Question, shown: List<Version>) {
  // These are noted at the first press, so a chain that changes behind the dialog isn't saved
  // unseen.
  var chosen_steps: List<Version>? = none

  <button class="primary" on.click={@chosen_steps = shown}>
    <Icon name={icons.bookmark}/>"Save as a plan"
  </button>
  if @chosen_steps is some(steps) {
    <dialog.Dialog aria-label="Name your plan" on.close={@chosen_steps = none}>
      <form
        on.submit={
          await Server.plans.save(question, steps, form)
          toasts.show("It's in your plans.", kind: :success)
          if @chosen_steps == steps { @chosen_steps = none }
        }
      >
        <h2>"Name your plan"</h2>
        <p>"Only you can see it. It will tell you if this chain stops being recommended."</p>
        <Field
          label="Title"
          name="title"
          placeholder="The collection that it's for"
          required
          autofocus
        />
        <footer>
          <button type="button" on.click={@chosen_steps = none}>"Cancel"</button>
          <button class="primary">"Save"</button>
        </footer>
      </form>
    </dialog.Dialog>
  }
}
