// What a new server shows until its catalogue has a kind of document in it.
import ../../src/catalogue

pub view GettingStarted(is_tester: Bool) {
  <div class="empty">
    <h2>"The reference is still empty"</h2>
    if is_tester {
      <p>
        "Begin by naming the kinds of document, the programs and the features that you'll test."
      </p>
      <div class="row">
        <button class="primary" on.click={await Server.catalogue.add_common()}>
          "Add common names"
        </button>
        <a class="button" href="/catalogue">"Add my own"</a>
      </div>
    } else {
      <p>"Once testers have written and confirmed some entries, you can search them here."</p>
    }
  </div>
}
