// A recommended or recorded chain, laid out so that it can be printed and followed at the old
// machine.
import icons { Icon }
import locale
import widgets/tabs
import ../../src/advice { Question }
import ../../src/doubts { Today }
import ../../src/entry { Version }
import ../../src/report { Report, Step, Trail }
import ./printing { PrintButton }
import ./save_plan { SavePlan }
import ./trails { Trails, is_lost_in_another_test }

// An answer stays on the screen until the next one comes, but can only be printed or saved while it
// `is_current`.
pub view Chains(
  question: Question,
  is_current: Bool,
  best: List<Report>,
  equally_short: Int,
  runnable: Int,
) {
  // A colleague's change can reorder the list while she's looking at it, so her choice is kept by
  // its steps.
  var picked: List<Version> = []
  live position = position_in(best, @picked)

  chain = best.get(@position) else return

  <header>
    <hgroup>
      <h2 class="headline">{headline(question, chain)}</h2>
      if equally_short > 1 {
        <p class="screen-only">{about_others(best.size, equally_short, runnable)}</p>
      }
    </hgroup>
    if is_current {
      <div class="row screen-only">
        <PrintButton/>
        <SavePlan question={question} shown={versions_in(chain)}/>
      </div>
    }
  </header>
  <Alternatives id="chains" best={best} position={@position} on.pick={@picked = value}>
    <Chain chain={chain} must_keep={question.must_keep}/>
  </Alternatives>
}

// The children draw the chain that's at `position`.
pub view Alternatives(
  id: HtmlName,
  best: List<Report>,
  position: Int,
  on.pick: List<Version>,
  children: view(),
) {
  if best.size == 1 {
    children()
  } else {
    <tabs.Tabs
      id={id}
      class="screen-only"
      aria-label="Equally short chains"
      items={List.filled_by(best.size, i => Int(i))}
      selected={position}
      on.select={on.pick(versions_in(best[value]))}
    >
      view label(i) {
        if i == 0 { "Recommended" } else { "Alternative {i}" }
      }
    </tabs.Tabs>
    <tabs.Panel id={id}>children()</tabs.Panel>
  }
}

pub fn position_in(best: [Report], picked: [Version]) -> Int {
  best.find_where(it => versions_in(it) == picked) else 0
}

pub fn versions_in(chain: Report) -> List<Version> { chain.steps.map(it => copy it.version) }

fn headline(question: Question, chain: Report) -> Text {
  steps = chain.steps.size.with_noun("step", "steps")
  kept = chain.trails.filter(it => question.must_keep.has(it.feature_id)).map(it => copy it.name)
  if kept.is_empty() {
    "A chain of {steps}"
  } else {
    "A chain of {steps} that keeps {kept.join(", ")}"
  }
}

pub fn about_others(shown: Int, found: Int, runnable: Int) -> Text {
  if 0 < runnable < found {
    count = if shown < found {
      "More chains are just as short"
    } else {
      "{found} chains are this short"
    }

    "{count}. Those whose programs are all in use come first, even if they preserve less."
  } else if shown < found {
    "More chains are just as short. These {shown} preserve the most of the {found} that were compared."
  } else {
    "{found} chains are this short. The first preserves at least as much as the others."
  }
}

// A folded chain has just its route, its warnings and, if it's on offer, its losses on the screen,
// but is printed in full. A run's chain comes with what's known `today`.
pub view Chain(
  chain: Report,
  must_keep: List<Text>,
  today: read Today? = none,
  is_folded: Bool = false,
) {
  <div class="stack roomy" class.folded={is_folded}>
    <Route steps={chain.steps}/>
    for i, step in chain.steps key step.version.id {
      reason = chain.outages[i] else continue
      <p class="alert danger outage">
        "Step {i + 1} needs {step.program}, which is out of use: {reason}"
      </p>
    }
    for i, step in chain.steps if not step.disputed.is_empty() key step.version.id {
      <p class="alert warning">
        if today is none {
          "Another confirmed test of step {i + 1} disagrees about {step.disputed.join(", ")}. "
        } else {
          "When this run started, another confirmed test of step {i + 1} disagreed about "
          "{step.disputed.join(", ")}. "
        }
        <a class="screen-only" href="/entries/{step.version.id}">"Compare their methods"</a>
      </p>
    }
    for i, step in chain.steps if not step.other_losses.is_empty() key step.version.id {
      <OtherLosses position={i} step={step} trails={chain.trails} is_recorded={today is not none}/>
    }
    if is_folded and today is none { <Losses trails={chain.trails}/> }
    if is_folded and not printing.is_wanted { return }
    <Trails chain={chain} must_keep={must_keep} today={today}/>
    <div class="stack">
      <h3 class="eyebrow">"Step by step"</h3>
      <ol class="steps">
        for i, step in chain.steps key step.version.id {
          <StepCard
            position={i}
            step={step}
            trails={chain.trails}
            has_changed={today?.changed_steps.has(i) == true}
          />
        }
      </ol>
    </div>
  </div>
}

view OtherLosses(position: Int, step: Step, trails: List<Trail>, is_recorded: Bool) {
  lost = trails.filter(it => is_lost_in_another_test(step, it))

  <p class="alert warning other-losses">
    <span>
      "Another test of step {position + 1} lost {names_of(lost)}"
      if is_recorded { ", as recorded when this run started." } else { "." }
    </span>
    for other in step.other_losses {
      " "
      <a class="screen-only" href="/entries/{other.entry_id}">
        if step.other_losses.size == 1 {
          "See that test"
        } else {
          "See the one that lost {names_of(lost.filter(it => other.feature_ids.has(it.feature_id)))}"
        }
      </a>
    }
  </p>
}

view Losses(trails: List<Trail>) {
  lost = trails.filter(it => it.fate == :lost)

  if lost.is_empty() { return }
  <p class="losses screen-only">"This chain loses {names_of(lost)}."</p>
}

fn names_of(trails: [Trail]) -> Text { trails.map(it => copy it.name).join(", ") }

view Route(steps: List<Step>) {
  <div class="route">
    for i, step in steps key step.version.id {
      if i == 0 { <Stop name={step.from}/> }
      <span class="leg">{step.program}</span>
      <Stop name={step.to}/>
    }
  </div>
}

view Stop(name: Str) {
  <span class="stop"><Icon name={icons.file_text}/>{name}</span>
}

view StepCard(position: Int, step: Step, trails: List<Trail>, has_changed: Bool) {
  live lost = trails.filter(it => it.marks[position] == :lost_here)
  live disputed = trails.filter(it => it.marks[position] == :disputed_here)
  live lost_by_others = trails.filter(it => is_lost_in_another_test(step, it))
  live untested = trails.filter(it => {
    it.marks[position] == :untested_here
      and it.is_tested_anywhere
      and not is_lost_in_another_test(step, it)
  })

  live remarked = trails.filter(
    it => it.marks[position] is :intact | :in_doubt and not it.remarks[position].is_blank()
  )

  <li class="card step">
    <div class="stack">
      <hgroup>
        <h4>
          "{position + 1}. {step.program}"
          if has_changed { " " <span class="badge warning">"Entry changed since"</span> }
        </h4>
        <p>
          "{step.from} → {step.to}"
          if not step.runs_on.is_blank() { ", on {step.runs_on}" }
        </p>
      </hgroup>
      <p class="method">{step.method}</p>
      <small class="muted signatures">
        "Tested by {step.tested_by}. Confirmed by {step.confirmed_by}, {locale.date_time(step.confirmed_at)}. "
        <a
          class="screen-only"
          href="/entries/{step.version.id}"
          aria-label="Entry for step {position + 1}"
        >
          "See the entry"
        </a>
      </small>
    </div>
    <div class="costs">
      if @lost.is_empty() and @lost_by_others.is_empty() {
        <p class="muted">"No new loss is recorded here."</p>
      }
      <FeatureList class="lost-here" title="Lost here" trails={@lost} position={position}/>
      <FeatureList
        class="disputed-here"
        title="Disputed here"
        trails={@disputed}
        position={position}
      />
      <FeatureList
        class="lost-by-others"
        title="Lost in another test"
        trails={@lost_by_others}
        position={position}
      />
      <FeatureList
        class="untested-here"
        title="Not tested here"
        trails={@untested}
        position={position}
      />
      <FeatureList
        class="remarked"
        title="Testers' remarks"
        trails={@remarked}
        position={position}
      />
    </div>
  </li>
}

view FeatureList(title: Str, trails: List<Trail>, position: Int, ...div) {
  if trails.is_empty() { return }
  <div ...>
    <h5>{title}</h5>
    <ul>
      for trail in trails {
        <li>
          {trail.name}
          if not trail.remarks[position].is_blank() {
            <span class="muted">": {trail.remarks[position]}"</span>
          }
        </li>
      }
    </ul>
  </div>
}
