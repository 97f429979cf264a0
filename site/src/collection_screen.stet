// One collection in full.
import editing { Draft }
import locale
import router
import widgets/dialog
import ../../src/collections
import ../../src/state { PlanTitle }
import ./layout { Field, Shell }

const deletion_warning =
  "Delete this collection? All its parts and the record of every run go with it, for good."

view CollectionScreen(id: Text) at "/collections/{id}" in Shell {
  live shown = await Server.collections.one(id)
  var is_renaming = false

  <title>{@shown.title}</title>
  <header>
    <hgroup>
      <h1>{@shown.title}</h1>
      <p>"Created {locale.date_time(@shown.created_at)}."</p>
    </hgroup>
    <div class="row screen-only">
      <button on.click={@is_renaming = true}>"Rename"</button>
      <button
        on.click={
          if await dialog.confirm(deletion_warning, accept: "Delete it", is_destructive: true) {
            await Server.collections.delete(id)
            router.replace("/collections")
          }
        }
      >
        "Delete"
      </button>
    </div>
  </header>
  if @is_renaming {
    <RenameDialog id={id} title={@shown.title} on.close={@is_renaming = false}/>
  }
}

view RenameDialog(id: Text, title: PlanTitle, on.close) {
  var draft = Draft.of(title)

  <dialog.Dialog aria-label="Rename this collection" on.close={on.close()}>
    <form
      edits={edit @draft}
      key={id}
      on.submit={
        await Server.collections.rename(id, form)
        await on.close()
      }
    >
      <h2>"Rename this collection"</h2>
      <Field label="Title" value={edit @draft} required autofocus/>
      <footer>
        <button type="button" on.click={on.close()}>"Cancel"</button>
        <button class="primary">"Save"</button>
      </footer>
    </form>
  </dialog.Dialog>
}
