// The frames that go around the screens.
import avatar { Avatar }
import drafts
import icons { Icon }
import router
import widgets/dialog
import widgets/menus
import widgets/toasts
import widgets/tooltips
import ../../src/account { Me }
import ../../src/queue
import ../../src/runs
import ./sign_in { SignInAgain }

// Goes around every screen.
pub view Layout(children: view()) {
  <title>"Ways to Open Old Work"</title>
  if Server.session_ended { <SignInAgain/> }

  // An invisible screen keeps its typing and its scroll position.
  <div class.signed-out={Server.session_ended}>children()</div>
  <dialog.ConfirmDialog/>
  <toasts.ToastList/>
  <tooltips.Tooltips/>

  // The last title wins, and the screen's may be private.
  if Server.session_ended { <title>"Sign in again"</title> }
}

// Goes around the screens that a visitor can see.
pub view Outside(children: view()) in Layout { <main class="centered stack">children()</main> }

// Goes around the screens that need an account.
pub view Shell(children: view()) in Layout {
  live me = await Server.account.me()
  live waiting = await Server.queue.count()
  live in_doubt = Server.runs.count_in_doubt()  // No screen waits for this.

  // Shows what colleagues have done meanwhile.
  task live { await Server.follow_changes() }

  <div class="shell">
    <header>
      <a class="brand" href="/">
        <Icon name={icons.save}/><span class="app-name">"Ways to Open Old Work"</span>
      </a>
      <nav>
        <a href="/" aria-current={current_if("")}><Icon name={icons.route}/>"Find"</a>
        <a href="/plans" aria-current={current_if("plans")}><Icon name={icons.bookmark}/>"Plans"</a>
        <a href="/collections" aria-current={current_if("collections")}>
          <Icon name={icons.archive}/>
          "Collections"
          if @in_doubt is some(count) and count > 0 {
            <span class="badge" data-tip="Runs in doubt">"{count}"</span>
          }
        </a>
        <a href="/entries" aria-current={current_if("entries")}>
          <Icon name={icons.notebook_text}/>"Entries"
        </a>
        if @me.is_tester {
          <a href="/to-confirm" aria-current={current_if("to-confirm")}>
            <Icon name={icons.stamp}/>
            "To confirm"
            if @waiting > 0 { <span class="badge">"{@waiting}"</span> }
          </a>
        }
        <a href="/catalogue" aria-current={current_if("catalogue")}>
          <Icon name={icons.library}/>"Catalogue"
        </a>
        if @me.is_admin {
          <a href="/people" aria-current={current_if("people")}>
            <Icon name={icons.users}/>"People"
          </a>
        }
      </nav>
      <AccountMenu me={@me}/>
    </header>
    <main class="flow">
      children()
      <drafts.UnsavedDrafts/>
    </main>
  </div>
}

fn current_if(section: Str) -> Str? {
  if (router.segments().first() else "") == section { "page" } else { none }
}

view AccountMenu(me: Me) {
  <div class="row">
    <menus.Menu class="ghost" aria-label="Account">
      view label() {
        <Avatar name={me.name}/>
        <span class="own-name">{me.name} <span class="muted">" · {me.role.name}"</span></span>
      }
      <menus.MenuLink href="/account">"Your account"</menus.MenuLink>
      <menus.MenuItem on.click={Server.sign_out("/")}>"Sign out"</menus.MenuItem>
    </menus.Menu>
  </div>
}
