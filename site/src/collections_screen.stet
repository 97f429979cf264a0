// The list of someone's collections.
import icons { Icon }
import locale
import router
import ../../src/collections
import ./forms { Field, FormDialog }
import ./layout { Shell }

view CollectionsScreen() at "/collections" in Shell {
  live listed = await Server.collections.list()
  var is_adding = false

  <title>"Your collections"</title>
  <header>
    <hgroup>
      <h1>"Your collections"</h1>
      <p>"What there is to convert, and a record of what you did. Only you can see them."</p>
    </hgroup>
    <button class="primary" on.click={@is_adding = true}>
      <Icon name={icons.plus}/>"New collection"
    </button>
  </header>
  if @listed.is_empty() { <p class="empty">"You have no collections yet."</p> }
  <ul class="list">
    for it in @listed {
      <li>
        <div>
          <a href="/collections/{it.id}">{it.title}</a>
          <small>"Created {locale.date_time(it.created_at)}"</small>
        </div>
        if it.runs_in_doubt > 0 {
          <span class="badge danger">"{it.runs_in_doubt.with_noun("run", "runs")} in doubt"</span>
        }
      </li>
    }
  </ul>
  if @is_adding { <NewCollectionDialog on.close={@is_adding = false}/> }
}

view NewCollectionDialog(on.close) {
  <FormDialog
    title="Name your collection"
    submit="Create"
    on.submit={
      id = await Server.collections.add(form)
      router.push("/collections/{id}")
    }
    on.close={on.close()}
  >
    <Field label="Title" name="title" placeholder="Such as a donor's name" required autofocus/>
  </FormDialog>
}
