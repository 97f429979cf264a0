// One part of a collection, and what she can do with it today.
import calls
import icons { Icon }
import widgets/dialog
import ../../src/advice { Question }
import ../../src/collection { NamedPart, Part }
import ../../src/collections { ShownPart }
import ../../src/entry { Version }
import ../../src/parts { Prospect, Stage }
import ../../src/runs { Choice, ShownRun }
import ./alternatives { Alternatives, about_others, position_in, versions_in }
import ./chain { Chain }
import ./finder_screen { finder_address }
import ./run_record { RunButtons, RunRecord }

pub view PartCard(collection_id: Text, shown: ShownPart, on.edit) {
  var picked: List<Version> = []
  var is_folded = true
  live part = shown.named.part
  live removing = calls.deciding_on(@part)
  live starting =
    calls.deciding_on(Choice { part: @part, steps: steps_shown(shown.prospect, @picked) })

  <article class="card stack part" aria-label={heading(shown.named)}>
    <header>
      <PartHeading
        named={shown.named}
        label={stage_label(shown.stage)}
        tone={stage_tone(shown.stage)}
      />
      <div class="row screen-only">
        if shown.stage == :ready {
          <button on.click={_ = await Server.runs.start(collection_id, shown.id, @starting.seen)}>
            <Icon name={icons.play}/>"Start a run"
          </button>
        }
        if shown.prospect is :live_run(run) {
          <RunButtons key={run.id} collection_id={collection_id} run={run}/>
        } else {
          <button class="ghost" on.click={on.edit()}>"Edit"</button>
          <button
            class="ghost"
            on.click={
              if await dialog.confirm(
                "Remove this part?",
                accept: "Remove it",
                is_destructive: true,
              ) {
                await Server.parts.remove(collection_id, shown.id, @removing.seen)
              }
            }
          >
            "Remove"
          </button>
        }
      </div>
    </header>
    match shown.prospect {
      :outdated => <p>"This part names something that has left the catalogue. Edit it to go on."</p>
      :needs_nothing => <p>"These files are already of a kind that you accept."</p>
      :blocked => <Blocked named={shown.named}/>
      :live_run(run) => <FoldedRun
        collection_id={collection_id}
        run={run}
        is_folded={edit @is_folded}
      />
      :ready(offer) => {
        position = position_in(offer.best, @picked)
        if offer.equally_short > 1 {
          <p class="muted screen-only">
            {about_others(offer.best.size, offer.equally_short, offer.runnable)}
          </p>
        }
        <Alternatives
          id="chains-{shown.id}"
          best={offer.best}
          position={position}
          on.pick={@picked = value}
        >
          <Chain chain={offer.best[position]} must_keep={@part.must_keep} is_folded={@is_folded}/>
        </Alternatives>
        <div class="row screen-only"><FoldButton is_folded={edit @is_folded}/></div>
      }
    }
  </article>
}

fn steps_shown(prospect: Prospect, picked: [Version]) -> List<Version> {
  :ready(offer) = prospect else return []
  versions_in(offer.best[position_in(offer.best, picked)])
}

pub view AbandonedCard(collection_id: Text, run: ShownRun) {
  var is_folded = true

  <article class="card stack part" aria-label="Abandoned run of {heading(run.named)}">
    <PartHeading named={run.named} label="Abandoned" tone="muted"/>
    <FoldedRun collection_id={collection_id} run={run} is_folded={edit @is_folded}/>
  </article>
}

view FoldedRun(collection_id: Text, run: ShownRun, edit is_folded: Bool) {
  <RunRecord run={run} is_folded={@is_folded}/>
  <div class="row screen-only">
    <FoldButton is_folded={edit @is_folded}/>
    <a class="end" href="/collections/{collection_id}/runs/{run.id}">"Open this run"</a>
  </div>
}

view FoldButton(edit is_folded: Bool) {
  <button class="link" aria-expanded={not @is_folded} on.click={@is_folded = not @is_folded}>
    <Icon name={if @is_folded { icons.chevron_right } else { icons.chevron_down }}/>
    "What survives, and the steps"
  </button>
}

view PartHeading(named: NamedPart, label: Str, tone: Literal) {
  <hgroup>
    <h2>"{heading(named)} " <span class="badge {tone}">{label}</span></h2>
    <p>{to_keep(named)}</p>
  </hgroup>
}

pub fn to_keep(named: NamedPart) -> Text {
  if named.must_keep.is_empty() {
    "No feature is required."
  } else {
    "To keep: {named.must_keep.join(", ")}"
  }
}

pub fn heading(named: NamedPart) -> Text {
  files = if named.part.files == 1 { "1 file" } else { "{named.part.files.with_commas()} files" }
  "{files}: {named.from} → {named.targets.join(" or ")}"
}

view Blocked(named: NamedPart) {
  Part { from_id, target_ids, must_keep, .. } = named.part

  <p>"No confirmed chain does this yet."</p>
  <div class="row screen-only">
    "See what stands in the way:"
    for i, to_id in target_ids key to_id {
      <a href={finder_address(Question { from_id, to_id, must_keep })}>
        "{named.from} → {named.targets[i]}"
      </a>
    }
  </div>
}

pub table stage_label(stage: Stage) -> Str {
  :outdated      => "Outdated"
  :needs_nothing => "Needs nothing"
  :ready         => "Ready"
  :blocked       => "Blocked"
  :started       => "Started"
  :finished      => "Finished"
}

table stage_tone(stage: Stage) -> Literal {
  :outdated      => "warning"
  :needs_nothing => "muted"
  :ready         => "primary"
  :blocked       => "danger"
  :started       => "hue-1"
  :finished      => "success"
}
