// The button that saves a chain as a plan.
import icons { Icon }
import widgets/toasts
import ../../src/advice { Question }
import ../../src/entry { Version }
import ../../src/plans
import ./forms { Field, FormDialog }

pub view SavePlan(question: Question, shown: List<Version>) {
  // These are noted at the first press, so a chain that changes behind the dialog isn't saved
  // unseen.
  var chosen_steps: List<Version>? = none

  <button class="primary" on.click={@chosen_steps = shown}>
    <Icon name={icons.bookmark}/>"Save as a plan"
  </button>
  if @chosen_steps is some(steps) {
    <FormDialog
      title="Name your plan"
      submit="Save"
      on.submit={
        await Server.plans.save(question, steps, form)
        toasts.show("It's in your plans.", kind: :success)
        if @chosen_steps == steps { @chosen_steps = none }
      }
      on.close={@chosen_steps = none}
    >
      <p>"Only you can see it. It will tell you if this chain stops being recommended."</p>
      <Field
        label="Title"
        name="title"
        placeholder="The collection that it's for"
        required
        autofocus
      />
    </FormDialog>
  }
}
