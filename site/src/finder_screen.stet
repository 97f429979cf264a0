// The first screen, where a curator asks for a chain. Her question is kept in the address, so it
// can be sent to a colleague.
import ../../src/account
import ../../src/advice { Question }
import ../../src/catalogue
import ../../src/finder
import ./found_chains { FoundChains }
import ./getting_started { GettingStarted }
import ./layout { Shell }
import ./no_chain { Destinations, NoChain, Starts }
import ./question_fields { FeaturePicker, KindPicker, naming }

view FinderScreen(
  edit from: Text = "",
  edit to: Text = "",
  edit keep: List<Text> = [],
) at "/" in Shell {
  live me = await Server.account.me()
  live terms = await Server.catalogue.everything()
  live answer = await Server.finder.ask(question_of(@from, @to, @keep))
  live start = naming(@terms.kinds, on.choose: @from = value)
  live target = naming(@terms.kinds, on.choose: @to = value)
  live feature = naming(@terms.features, on.choose: if not @keep.has(value) { @keep.push(value) })

  <title>"Find a chain"</title>
  <hgroup class="screen-only">
    <h1>"Find a way to open it"</h1>
    <p>"The shortest chain of confirmed conversions that keeps what you care about."</p>
  </hgroup>
  if @terms.kinds.is_empty() {
    <GettingStarted is_tester={@me.is_tester}/>
    return
  }
  <div class="card columns pickers screen-only">
    <KindPicker label="I have" kind={@start} id={@from}/>
    <KindPicker label="I want" kind={@target} id={@to}/>
    <FeaturePicker feature={@feature} ids={@keep} on.change={@keep = value}/>
  </div>
  match @answer {
    :found(question, best, equally_short, runnable) => <FoundChains
      key={question}
      question={question}
      is_current={question == question_of(@from, @to, @keep)}
      best={best}
      equally_short={equally_short}
      runnable={runnable}
    />
    :dead_end(dead_end) => <NoChain dead_end={dead_end} to={edit @to} keep={edit @keep}/>
    :needs_start(starts) => <Starts starts={starts} on.choose={@from = value}/>
    :needs_target(destinations) => <Destinations
      destinations={destinations}
      on.choose={@to = value}
    />
    :same_kind => <p class="empty">"Those are the same kind, so there's nothing to convert."</p>
    :outdated => {
      <p class="empty">
        "This question names something that's no longer in the catalogue. "
        <a href="/">"Start again"</a>
      </p>
    }
  }
}

// Where this screen asks that question.
pub fn finder_address(question: Question) -> Href {
  var address: Href = "/?from={question.from_id}&to={question.to_id}"
  for id in question.must_keep { address = "{address}&keep={id}" }
  address
}

fn question_of(from_id: Str, to_id: Str, keep: [Text]) -> Question {
  Question { from_id, to_id, must_keep: Set.of(keep).keys() }
}
