// The dialogs that add a part to a collection, and edit one. A press on their buttons leaves the
// focus in its field. Otherwise a typed name would be taken halfway through the click, and its row
// would push the button from under the pointer.
import editing { Draft }
import icons { Icon }
import extra/sortable { Sortable }
import ../../src/catalogue { Catalogue, ListedTerm }
import ../../src/collection { Part }
import ../../src/parts
import ../../src/term { Wording }
import ./forms { Field, FormDialog }
import ./question_fields { FeaturePicker, KindPicker, naming }

pub view NewPartDialog(collection_id: Text, terms: Catalogue, on.close) {
  var draft = Draft<Part>.blank()
  live names = part_names(terms, @draft, on.choose: add_choice(edit @draft, value))

  <FormDialog
    title="A new part"
    submit="Add"
    keeps_focus={true}
    edits={edit @draft}
    key={collection_id}
    on.submit={
      if not @names.settle() { return }
      _ = await Server.parts.add(collection_id, form)
      form.reset()
      await on.close()
    }
    on.close={on.close()}
  >
    <PartFields names={@names} part={edit @draft}/>
  </FormDialog>
}

pub view EditPartDialog(collection_id: Text, id: Text, part: Part, terms: Catalogue, on.close) {
  var draft = Draft.of(part)
  live names = part_names(terms, @draft, on.choose: add_choice(edit @draft, value))

  <FormDialog
    title="Edit this part"
    submit="Save"
    keeps_focus={true}
    edits={edit @draft}
    key={id}
    on.submit={
      if not @names.settle() { return }
      await Server.parts.update(collection_id, id, form)
      await on.close()
    }
    on.close={on.close()}
  >
    <PartFields names={@names} part={edit @draft}/>
  </FormDialog>
}

type Choice = start(Text) | target(Text) | feature(Text)

fn add_choice(edit part: Draft<Part>, choice: Choice) {
  match choice {
    :start(id) => part.from_id.set(id)
    :target(id) => if not id.is_empty() and not part.target_ids.any(it => it.text() == id) {
      part.target_ids.push(Draft.of(id))
    }
    :feature(id) => if not part.must_keep.any(it => it.text() == id) {
      part.must_keep.push(Draft.of(id))
    }
  }
}

// What's typed in a part's three pickers.
helper part_names(terms: Catalogue, part: Draft<Part>, on.choose: Choice) {
  pub live feature_ids = part.must_keep.map(it => Text(it.text()))

  pub live start = naming(
    with_missing(terms.kinds, [Text(part.from_id.text())]),
    is_in_form: true,
    on.choose: on.choose(:start(value)),
  )

  pub live target = naming(terms.kinds, is_in_form: true, on.choose: on.choose(:target(value)))

  pub live feature = naming(
    with_missing(terms.features, @feature_ids),
    is_in_form: true,
    on.choose: on.choose(:feature(value)),
  )

  // Returns whether the draft now has all that the form shows. Each picker gets to say if it
  // hasn't, and the first of those ends up with the focus.
  pub fn settle() -> Bool {
    not [@feature.settle(), @target.settle(), @start.settle()].has(false)
  }
}

view PartFields(names: part_names, edit part: Draft<Part>) {
  <div class="stack pickers part-fields">
    <div form-part={edit @part.from_id}>
      <KindPicker label="Starting kind" kind={names.start} id={@part.from_id.text()}/>
    </div>
    <Field label="Number of files" value={edit @part.files} inputmode="numeric" required/>
    <TargetFields target={names.target} part={edit @part}/>
    <FeaturePicker
      feature={names.feature}
      ids={names.feature_ids}
      on.change={
        @part.must_keep.clear()
        for id in value { @part.must_keep.push(Draft.of(id)) }
      }
    />
  </div>
}

view TargetFields(target: naming, edit part: Draft<Part>) {
  live ids = @part.target_ids.map(it => Text(it.text()))
  live known = with_missing(target.listed, @ids)
  live chosen = @ids.filter_map(id => @known.first_where(it => it.id == id))

  <div class="stack" form-part={edit @part.target_ids}>
    <KindPicker label="Acceptable targets, best first" kind={target} chosen={@ids}/>
    <Sortable
      items={@chosen}
      id={it => it.id}
      name={it => it.wording.name}
      label="Targets"
      on.move={
        moved = @part.target_ids.remove(value.from.index)
        @part.target_ids.insert(value.to.index, moved)
      }
    >
      view row(kind) {
        <span class="target">{kind.wording.name}</span>
        <button
          type="button"
          class="ghost icon small"
          aria-label="Remove: {kind.wording.name}"
          on.click={@part.target_ids.retain(it => it.text() != kind.id)}
        >
          <Icon name={icons.x}/>
        </button>
      }
    </Sortable>
  </div>
}

// A term that has gone stays in the form until she takes it out, so that she doesn't drop it
// unawares.
fn with_missing(terms: [ListedTerm], ids: [Text]) -> List<ListedTerm> {
  missing = ids.filter(id => not id.is_empty() and not terms.any(it => it.id == id))
  wording = Wording { name: "(no longer in the catalogue)" }
  terms + missing.map(id => ListedTerm { id, wording, uses: 0 })
}
