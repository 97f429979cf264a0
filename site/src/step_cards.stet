// A card for each step of a chain, with how to do it and what it costs.
import locale
import ../../src/doubts { Today }
import ../../src/report { Report, Step, Trail }
import ./trails { is_lost_in_another_test }

pub view StepCards(chain: Report, today: read Today?) {
  <div class="stack">
    <h3 class="eyebrow">"Step by step"</h3>
    <ol class="steps">
      for i, step in chain.steps key step.version.id {
        <StepCard
          position={i}
          step={step}
          trails={chain.trails}
          has_changed={today?.changed_steps.has(i) == true}
        />
      }
    </ol>
  </div>
}

view StepCard(position: Int, step: Step, trails: List<Trail>, has_changed: Bool) {
  live lost = trails.filter(it => it.marks[position] == :lost_here)
  live disputed = trails.filter(it => it.marks[position] == :disputed_here)
  live lost_by_others = trails.filter(it => is_lost_in_another_test(step, it))
  live untested = trails.filter(it => {
    it.marks[position] == :untested_here
      and it.is_tested_anywhere
      and not is_lost_in_another_test(step, it)
  })

  live remarked = trails.filter(
    it => it.marks[position] is :intact | :in_doubt and not it.remarks[position].is_blank()
  )

  <li class="card step">
    <div class="stack">
      <hgroup>
        <h4>
          "{position + 1}. {step.program}"
          if has_changed { " " <span class="badge warning">"Entry changed since"</span> }
        </h4>
        <p>
          "{step.from} → {step.to}"
          if not step.runs_on.is_blank() { ", on {step.runs_on}" }
        </p>
      </hgroup>
      <p class="method">{step.method}</p>
      <small class="muted signatures">
        "Tested by {step.tested_by}. Confirmed by {step.confirmed_by}, {locale.date_time(step.confirmed_at)}. "
        <a
          class="screen-only"
          href="/entries/{step.version.id}"
          aria-label="Entry for step {position + 1}"
        >
          "See the entry"
        </a>
      </small>
    </div>
    <div class="costs">
      if @lost.is_empty() and @lost_by_others.is_empty() {
        <p class="muted">"No new loss is recorded here."</p>
      }
      <FeatureList class="lost-here" title="Lost here" trails={@lost} position={position}/>
      <FeatureList
        class="disputed-here"
        title="Disputed here"
        trails={@disputed}
        position={position}
      />
      <FeatureList
        class="lost-by-others"
        title="Lost in another test"
        trails={@lost_by_others}
        position={position}
      />
      <FeatureList
        class="untested-here"
        title="Not tested here"
        trails={@untested}
        position={position}
      />
      <FeatureList
        class="remarked"
        title="Testers' remarks"
        trails={@remarked}
        position={position}
      />
    </div>
  </li>
}

view FeatureList(title: Str, trails: List<Trail>, position: Int, ...div) {
  if trails.is_empty() { return }
  <div ...>
    <h5>{title}</h5>
    <ul>
      for trail in trails {
        <li>
          {trail.name}
          if not trail.remarks[position].is_blank() {
            <span class="muted">": {trail.remarks[position]}"</span>
          }
        </li>
      }
    </ul>
  </div>
}
