// What the finder shows until it has a chain: places to start, places to get to, and what to try if
// there's no way through.
import icons { Icon }
import ../../src/leads { DeadEnd, Lead }
import ./disagreement_list { DisagreementList }
import ./entry_row { EntryRow, StandingBadge }

pub view Starts(starts: List<Lead>, on.choose: Text) {
  if starts.is_empty() {
    <p class="empty">"No confirmed conversion fits yet."</p>
    return
  }
  <section>
    <h2>"What have you got?"</h2>
    <div class="tiles">
      for start in starts {
        <Tile lead={start} on.click={on.choose(start.id)}>
          {start.count.with_noun("confirmed conversion", "confirmed conversions")}
        </Tile>
      }
    </div>
  </section>
}

pub view Destinations(destinations: List<Lead>, on.choose: Text) {
  live furthest = destinations.map(it => it.count).max() else 0

  <section>
    <h2>"Where you can get to"</h2>
    if destinations.is_empty() {
      <p class="muted">"No confirmed conversion starts from this kind and keeps what you need."</p>
    }
    for steps in 1..=@furthest {
      <div class="steps-{steps}">
        <h3 class="eyebrow">"In {steps.with_noun("step", "steps")}"</h3>
        <div class="tiles">
          for place in destinations if place.count == steps {
            <Tile lead={place} on.click={on.choose(place.id)}>"Show the chain"</Tile>
          }
        </div>
      </div>
    }
  </section>
}

view Tile(lead: Lead, children: view(), on.click) {
  <button class="plain tile" aria-label={lead.name} on.click={on.click()}>
    <Icon name={icons.file_text}/>
    <span><strong>{lead.name}</strong> <small class="muted">children()</small></span>
  </button>
}

pub view NoChain(dead_end: DeadEnd, edit to: Text, edit keep: List<Text>) {
  <div class="card stack dead-end">
    <hgroup>
      <h2>"No confirmed chain does that"</h2>
      <p>
        if dead_end.has_chain_at_any_cost {
          "Every confirmed chain leaves something that you need lost, untested or disputed."
        } else {
          "The confirmed entries don't connect these two kinds, whatever you give up."
        }
      </p>
    </hgroup>
    if dead_end.has_chain_at_any_cost {
      <div class="row">
        for obstacle in dead_end.obstacles {
          <button on.click={@keep.retain(id => id != obstacle.id)}>
            "Do without {obstacle.name} ({obstacle.count.with_noun("step", "steps")})"
          </button>
        }
        if dead_end.obstacles.is_empty() {
          <button on.click={@keep = []}>"Show the shortest chain, whatever it loses"</button>
        }
      </div>
    }
  </div>
  if not dead_end.disagreements.is_empty() {
    <section>
      <hgroup>
        <h2>"A dispute stands in the way"</h2>
        <p>"There would be a chain if these features counted as kept."</p>
      </hgroup>
      <DisagreementList disagreements={dead_end.disagreements}/>
    </section>
  }
  if not dead_end.unconfirmed.is_empty() {
    <section>
      <hgroup>
        <h2>"A way could open"</h2>
        <p>"There would be a chain if a second tester confirmed all of these."</p>
      </hgroup>
      <ul class="list">
        for summary in dead_end.unconfirmed {
          <EntryRow summary={summary}><StandingBadge standing={summary.standing}/></EntryRow>
        }
      </ul>
    </section>
  }
  if not dead_end.destinations.is_empty() {
    <Destinations destinations={dead_end.destinations} on.choose={@to = value}/>
  }
}
