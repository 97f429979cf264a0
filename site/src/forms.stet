// What the forms have in common.
import widgets/dialog

// An input and its label. If what's typed is refused, Stet puts the reason after the label, inside
// the div.
pub view Field(label: Str, ...input) {<div><label>{label} <input .../></label></div>}

// A dialog that's one form, whose children are its fields. Cancel, Escape and a click outside all
// send `on.close`. `label` names it for a screen reader, if its title doesn't. With `keeps_focus`,
// pressing a button leaves the focus in its field.
pub view FormDialog(
  title: Str,
  label: Str? = none,
  submit: Str,
  keeps_focus: Bool = false,
  on.close,
  children: view(),
  ...form,
) {
  <dialog.Dialog aria-label={label else title} on.close={on.close()}>
    <form ...>
      <h2>{title}</h2>
      children()
      <footer on.mousedown={if keeps_focus { event.prevent_default() }}>
        <button type="button" on.click={on.close()}>"Cancel"</button>
        <button class="primary">{submit}</button>
      </footer>
    </form>
  </dialog.Dialog>
}
