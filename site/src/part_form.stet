// The dialogs that add a part to a collection, and edit one.
import editing { Draft }
import icons { Icon }
import extra/sortable { Sortable }
import widgets/dialog
import ../../src/catalogue { Catalogue, ListedTerm }
import ../../src/collection { Part }
import ../../src/parts
import ../../src/term { Wording }
import ./layout { Field }
import ./question_fields { FeaturePicker, KindPicker }

pub view NewPartDialog(collection_id: Text, terms: Catalogue, on.close) {
  var draft = Draft<Part>.blank()

  <dialog.Dialog aria-label="A new part" on.close={on.close()}>
    <form
      edits={edit @draft}
      key={collection_id}
      on.submit={
        _ = await Server.parts.add(collection_id, form)
        form.reset()
        await on.close()
      }
    >
      <h2>"A new part"</h2>
      <PartFields terms={terms} part={edit @draft}/>
      <footer>
        <button type="button" on.click={on.close()}>"Cancel"</button>
        <button class="primary">"Add"</button>
      </footer>
    </form>
  </dialog.Dialog>
}

pub view EditPartDialog(collection_id: Text, id: Text, part: Part, terms: Catalogue, on.close) {
  var draft = Draft.of(part)

  <dialog.Dialog aria-label="Edit this part" on.close={on.close()}>
    <form
      edits={edit @draft}
      key={id}
      on.submit={
        await Server.parts.update(collection_id, id, form)
        await on.close()
      }
    >
      <h2>"Edit this part"</h2>
      <PartFields terms={terms} part={edit @draft}/>
      <footer>
        <button type="button" on.click={on.close()}>"Cancel"</button>
        <button class="primary">"Save"</button>
      </footer>
    </form>
  </dialog.Dialog>
}

view PartFields(terms: Catalogue, edit part: Draft<Part>) {
  live keep = @part.must_keep.map(it => Text(it.text()))

  <div class="stack pickers part-fields">
    <div form-part={edit @part.from_id}>
      <KindPicker
        label="Starting kind"
        kinds={with_missing(terms.kinds, [Text(@part.from_id.text())])}
        id={@part.from_id.text()}
        on.choose={@part.from_id.set(value)}
      />
    </div>
    <Field label="Number of files" value={edit @part.files} inputmode="numeric" required/>
    <TargetFields kinds={terms.kinds} part={edit @part}/>
    <FeaturePicker
      features={with_missing(terms.features, @keep)}
      ids={@keep}
      on.choose={
        @part.must_keep.clear()
        for id in value { @part.must_keep.push(Draft.of(id)) }
      }
    />
  </div>
}

view TargetFields(kinds: List<ListedTerm>, edit part: Draft<Part>) {
  live ids = @part.target_ids.map(it => Text(it.text()))
  live known = with_missing(kinds, @ids)
  live chosen = @ids.filter_map(id => @known.first_where(it => it.id == id))

  <div class="stack" form-part={edit @part.target_ids}>
    <KindPicker
      label="Acceptable targets, best first"
      kinds={kinds.filter(it => not @ids.has(it.id))}
      id=""
      on.choose={if not value.is_empty() { @part.target_ids.push(Draft.of(value)) }}
    />
    <Sortable
      items={@chosen}
      id={it => it.id}
      name={it => it.wording.name}
      label="Targets"
      on.move={
        moved = @part.target_ids.remove(value.from.index)
        @part.target_ids.insert(value.to.index, moved)
      }
    >
      view row(kind) {
        <span class="target">{kind.wording.name}</span>
        <button
          type="button"
          class="ghost icon small"
          aria-label="Remove: {kind.wording.name}"
          on.click={@part.target_ids.retain(it => it.text() != kind.id)}
        >
          <Icon name={icons.x}/>
        </button>
      }
    </Sortable>
  </div>
}

// A term that has gone stays in the form until she takes it out, so that she doesn't drop it
// unawares.
fn with_missing(terms: [ListedTerm], ids: [Text]) -> List<ListedTerm> {
  missing = ids.filter(id => not id.is_empty() and not terms.any(it => it.id == id))
  wording = Wording { name: "(no longer in the catalogue)" }
  terms + missing.map(id => ListedTerm { id, wording, uses: 0 })
}
