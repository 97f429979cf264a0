// A tester's work: the entries to confirm, the objections to answer and the disputes to settle.
import widgets/relative_time { RelativeTime }
import ../../src/queue { Pile }
import ./disagreement_list { DisagreementList }
import ./entry_row { EntryRow }
import ./layout { Shell }

table heading(pile: Pile) -> Str {
  :to_confirm      => "Waiting for you to repeat"
  :to_answer       => "Objections to your entries"
  :disputed        => "Objections to colleagues' entries"
  :with_colleagues => "Yours, waiting for a colleague"
}

view QueueScreen() at "/to-confirm" in Shell {
  live queued = await Server.queue.list()
  live disagreements = await Server.queue.to_settle()

  <title>"To confirm"</title>
  <hgroup>
    <h1>"To confirm"</h1>
    <p>
      "No curator can use these until a second tester has repeated them. The oldest come first."
    </p>
  </hgroup>
  if @queued.is_empty() and @disagreements.is_empty() {
    <p class="empty">"Nothing is waiting for you."</p>
  }
  for pile in Pile.all {
    listed = @queued.filter(it => it.pile == pile)
    if listed.is_empty() { continue }
    <section class="pile-{pile.name}">
      <h2>{heading(pile)}</h2>
      <ul class="list">
        for item in listed key item.summary.id {
          <EntryRow summary={item.summary}>
            <RelativeTime class="muted" at={item.summary.changed} is_past={true}/>
          </EntryRow>
        }
      </ul>
    </section>
  }
  if not @disagreements.is_empty() {
    <section>
      <hgroup>
        <h2>"Confirmed tests that disagree"</h2>
        <p>
          "These features don't count as kept until the entry that lost them is withdrawn, or is "
          "confirmed again without that loss."
        </p>
      </hgroup>
      <DisagreementList disagreements={@disagreements}/>
    </section>
  }
}
