// A run: what was recorded when it started, what's known today, and what she did with it.
import icons { Icon }
import locale
import ../../src/doubts { Cause }
import ../../src/entries { Standing }
import ../../src/runs { ShownRun }
import ../../src/survival { Evidence }
import ./chain { Chain }
import ./forms { FormDialog }

pub view RunRecord(run: ShownRun, is_folded: Bool = false) {
  if not run.today.doubts.is_empty() {
    <div class="alert danger doubts">
      <strong>"This run is in doubt"</strong>
      <ul>
        for doubt in run.today.doubts {
          <li><StepLink run={run} position={doubt.step}/> ": {explanation(doubt.cause)}."</li>
        }
      </ul>
    </div>
  }
  <ul class="dates">
    <li>
      "Started {locale.date_time(run.started_at)}. This is a record, and not a recommendation."
    </li>
    if run.finished is some(it) {
      <li class="method">
        "Finished {locale.date_time(it.at)}."
        if not it.words.is_blank() { " Note: {it.words}" }
      </li>
    }
    if run.abandoned is some(it) {
      <li class="method">"Abandoned {locale.date_time(it.at)}. Reason: {it.words}"</li>
    }
  </ul>
  for position in run.today.changed_steps {
    <p class="alert warning changed">
      <StepLink run={run} position={position}/>
      ": its entry has changed since. The run shows it as it was."
    </p>
  }
  <Chain
    chain={run.chain}
    must_keep={run.named.part.must_keep}
    today={run.today}
    is_folded={is_folded}
  />
}

view StepLink(run: ShownRun, position: Int) {
  step = run.chain.steps.get(position) else return

  <a href="/entries/{step.version.id}">"Step {position + 1}, {step.program}"</a>
}

fn explanation(cause: Cause) -> Text {
  match cause {
    :not_confirmed(standing) => "its entry {what_befell(standing)}"
    :other_conversion => "its entry now has another starting kind, program or target"
    :falls_short(features) => features.map(it => shortfall(it.name, it.evidence)).join("; ")
  }
}

table what_befell(standing: Standing) -> Str {
  :withdrawn => "has been withdrawn"
  :objected  => "has been objected to"
  else       => "is waiting to be confirmed again"
}

table shortfall(feature: Str, evidence: Evidence) -> Text {
  _ | :lost     => "its entry now loses {feature}"
  _ | :disputed => "another confirmed test of it loses {feature}"
  _ | _         => "its entry no longer says that it keeps {feature}"
}

pub view RunButtons(collection_id: Text, run: ShownRun) {
  var is_finishing = false
  var is_abandoning = false

  if run.abandoned is not none { return }
  if run.finished is none {
    <button on.click={@is_finishing = true}><Icon name={icons.check}/>"Finish"</button>
  }
  <button class="ghost" on.click={@is_abandoning = true}>"Abandon"</button>
  if @is_finishing {
    <FormDialog
      title="Finish this run"
      submit="Finish it"
      key={run.id}
      on.submit={
        await Server.runs.finish(collection_id, run.id, form)
        @is_finishing = false
      }
      on.close={@is_finishing = false}
    >
      <p>"The date and your note are kept with it, and can't be changed."</p>
      <div><label>"Note (optional)" <textarea name="note"></textarea></label></div>
    </FormDialog>
  }
  if @is_abandoning {
    <FormDialog
      title="Abandon this run"
      submit="Abandon it"
      key={run.id}
      on.submit={
        await Server.runs.abandon(collection_id, run.id, form)
        @is_abandoning = false
      }
      on.close={@is_abandoning = false}
    >
      <p>"It stays in the collection as a record, and its part can be edited or started again."</p>
      <div><label>"Reason" <textarea name="reason" required></textarea></label></div>
    </FormDialog>
  }
}
