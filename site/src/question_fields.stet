// The pickers for a curator's question, and for a part of a collection.
import widgets/combobox
import ../../src/catalogue { ListedTerm }
import ./choices

pub view KindPicker(label: Str, kinds: List<ListedTerm>, id: Str, on.choose: Text) {
  // This is none unless she's typing, and the field then shows what's chosen.
  var typed: Text? = none

  <label>
    {label}
    <combobox.Combobox
      text={@typed else choices.option_for(kinds, id)?.label else ""}
      options={choices.matching(kinds, @typed else "")}
      mode={:auto_highlight}
      no_options="That isn't in the catalogue."
      placeholder="A kind, or a file extension"
      on.input={
        @typed = value
        if value.is_empty() { on.choose("") }
      }
      on.pick={
        @typed = none
        on.choose(value.value)
      }
      on.focusout={@typed = none}
    >
      view row(option) { {option.label} }
    </combobox.Combobox>
  </label>
}

pub view FeaturePicker(features: List<ListedTerm>, ids: List<Text>, on.choose: List<Text>) {
  var typed = ""

  <div class="feature-picker">
    <label for="must-keep">"It must keep"</label>
    <combobox.MultiSelect
      id="must-keep"
      chosen={Set.of(ids).filter_map(id => choices.option_for(features, id))}
      options={choices.matching(features, @typed)}
      no_options="There are no more features like that."
      placeholder="Add a feature"
      on.search={@typed = value}
      on.change={on.choose(value.map(option => copy option.value))}
    />
  </div>
}
