// The pickers for a curator's question, and for a part of a collection.
import page
import widgets/combobox
import ../../src/catalogue { ListedTerm }
import ./choices

// What she has typed in a picker, until that becomes a choice. A full name does so by itself. Other
// text stays in a form, and anywhere else it's dropped when she leaves the field.
pub helper naming(terms: List<ListedTerm>, is_in_form: Bool = false, on.choose: Text) {
  pub var id: HtmlName = "picker-{page.uuid()}"  // the field's
  pub var typed: Text? = none
  pub var has_stopped_form = false
  pub var times_cleared = 0
  pub live listed = terms

  pub fn type(text: Str) {
    @typed = if text.is_empty() { none } else { text }
    @has_stopped_form = false
  }

  pub fn choose(term_id: Str) {
    type("")
    on.choose(term_id)
  }

  // Returns whether there was a full name to take.
  pub fn take_name() -> Bool {
    found = choices.named(terms, @typed else return false) else return false
    choose(found.id)
    @times_cleared += 1
    true
  }

  pub fn leave() {
    if take_name() or @typed is none or is_in_form { return }
    type("")
    @times_cleared += 1
  }

  // Returns false, and tells her, if there's text that isn't a choice.
  pub fn settle() -> Bool {
    if take_name() or (@typed else "").is_blank() { return true }
    @has_stopped_form = true
    Window.focus(@id)
    false
  }
}

// The field shows the kind that has this `id`, unless she's typing. Its list leaves out `chosen`.
pub view KindPicker(label: Str, kind: naming, id: Str = "", chosen: List<Text> = []) {
  <Picker label={label} field={kind}>
    <combobox.Combobox
      id={kind.id}
      aria-invalid={kind.has_stopped_form}
      text={kind.typed else choices.option_for(kind.listed, id)?.label else ""}
      options={choices.matching(kind.listed, kind.typed else "", chosen)}
      mode={:auto_highlight}
      no_options="That isn't in the catalogue."
      placeholder="A kind, or a file extension"
      on.input={if value.is_blank() { kind.choose("") } else { kind.type(value) }}
      on.pick={kind.choose(value.value)}
      on.focusout={kind.leave()}
    >
      view row(option) { {option.label} }
    </combobox.Combobox>
  </Picker>
}

// A MultiSelect keeps its own text, which only a new key clears. That would lose a click on one of
// its chips, so a press there doesn't take the focus from the text.
pub view FeaturePicker(feature: naming, ids: List<Text>, on.change: List<Text>) {
  <Picker class="feature-picker" label="It must keep" field={feature} on.mousedown.prevent={}>
    <combobox.MultiSelect
      key={feature.times_cleared}
      id={feature.id}
      aria-invalid={feature.has_stopped_form}
      chosen={Set.of(ids).filter_map(id => choices.option_for(feature.listed, id))}
      options={choices.matching(feature.listed, feature.typed else "", ids)}
      no_options="There are no more features like that."
      placeholder="Add a feature"
      on.search={feature.type(value)}
      on.change={on.change(value.map(option => copy option.value).filter(id => not id.is_empty()))}
      on.mousedown={event.stop_propagation()}
      on.focusout={feature.leave()}
    />
  </Picker>
}

// This hears Enter after the list has, if that's open. The message is above the field, where the
// list can't cover it.
view Picker(label: Str, field: naming, children: view(), ...div) {
  <div class="picker" on.keydown.enter={if field.take_name() { Window.focus(field.id) }} ...>
    <label for={field.id}>{label}</label>
    if field.has_stopped_form {
      <small class="field-error" role="alert">"Pick one from the list, or clear this."</small>
    }
    children()
  </div>
}
