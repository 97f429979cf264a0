// The fields of an entry's form.
import editing { Draft }
import widgets/combobox
import ../../src/catalogue { Catalogue, ListedTerm }
import ../../src/entry { Outcome }
import ../../src/entry_form { EntryForm, FormFinding }
import ./choices
import ./forms { Field }

pub view EntryFields(terms: Catalogue, edit draft: Draft<EntryForm>) {
  <div class="card stack">
    <h2>"The conversion"</h2>
    <div class="columns pickers">
      <TermField label="Starting kind" terms={terms.kinds} id={edit @draft.from_id}/>
      <TermField label="Program" terms={terms.programs} id={edit @draft.program_id}/>
      <TermField label="Resulting kind" terms={terms.kinds} id={edit @draft.to_id}/>
    </div>
    <div>
      <label>
        "How you did it"
        <textarea
          value={edit @draft.method}
          placeholder="The menus, options and settings that a colleague needs to repeat it"
          required
        ></textarea>
      </label>
    </div>
    <Field
      label="Test file"
      value={edit @draft.test_file}
      placeholder="Its name, and where it's kept"
    />
    <p class="muted">
      "Is a kind, a program or a feature missing? "
      <a href="/catalogue" target="_blank">"Add it to the catalogue"</a>
      ", and it will appear here."
    </p>
  </div>
  <div class="card stack">
    <hgroup>
      <h2>"What survived"</h2>
      <p>
        "Mark only what you checked. If a feature only partly survives, mark it lost and say how."
      </p>
    </hgroup>
    <DroppedFindings features={terms.features} findings={edit @draft.findings}/>
    for group in choices.grouped(terms.features) {
      <div>
        <h3 class="eyebrow">{group.name}</h3>
        for feature in group.features {
          <FindingFields feature={feature} findings={edit @draft.findings}/>
        }
      </div>
    }
  </div>
}

view TermField(label: Str, terms: List<ListedTerm>, edit id: Draft<Text?>) {
  var typed = ""

  <div>
    <label>
      {label}
      <combobox.SelectField
        value={edit @id}
        options={choices.matching(terms, @typed)}
        saved={choices.option_for(terms, @id.value() else "")}
        mode={:auto_highlight}
        no_options="That isn't in the catalogue."
        placeholder="Type to search"
        required
        on.search={@typed = value}
      />
    </label>
  </div>
}

table outcome_label(outcome: Outcome) -> Str {
  :kept     => "Kept"
  :lost     => "Lost"
  :untested => "Not tested"
}

// The server leaves out a mark whose feature has gone, so she's told, and can copy her remark.
view DroppedFindings(features: List<ListedTerm>, edit findings: Draft<List<FormFinding>>) {
  for row in @findings if not features.any(it => it.id == row.feature_id.text()) {
    <p class="alert warning" role="alert">
      "A feature that you marked has been renamed, redefined or removed, so that mark won't be saved."
      if not row.remark.text().is_blank() { " Your remark was “{row.remark.text()}”" }
    </p>
  }
}

// A feature has a row in the draft only while it's marked as kept or lost.
view FindingFields(feature: ListedTerm, edit findings: Draft<List<FormFinding>>) {
  live name = feature.wording.name
  live position = @findings.find_where(row => row.feature_id.text() == feature.id)
  live chosen = if @position is some(i) {
    @findings[i].outcome.value() else :untested
  } else {
    Outcome.untested
  }

  fn choose(outcome: Outcome) {
    match (@position, outcome) {
      (some(i), :untested) => _ = @findings.remove(i)
      (some(i), _) => @findings[i].outcome.set(outcome)
      (none, :untested) => {}
      (none, _) => @findings.push(Draft.of(FormFinding { feature_id: feature.id, outcome }))
    }
  }

  <div class="finding">
    <span title={feature.wording.description}>{@name}</span>
    <div class="segmented" role="group" aria-label={@name}>
      for outcome in Outcome.all {
        <button
          type="button"
          class="small {outcome.name}"
          aria-label="{@name}: {outcome_label(outcome)}"
          aria-pressed={outcome == @chosen}
          on.click={choose(outcome)}
        >
          {outcome_label(outcome)}
        </button>
      }
    </div>
    if @position is some(i) {
      <div>
        <input
          aria-label="Remark on {@name}"
          placeholder="Remark"
          value={edit @findings[i].remark}
        />
      </div>
    }
  </div>
}
