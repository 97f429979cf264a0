import server/scenarios { kill, start }
import ./account { signed_in }
import ./bequest { Bequest, with_run }
import ./main { play }
import ./term { Wording }
import ./unit { change_method, confirm_as, object_as, withdraw_as }
import ./runs
import ./collections

with scenarios

// Gives each feature's recorded fate, and then today's.
fn fates(work: Bequest, id: Str) -> Text {
  run = work.run(id)
  run.chain.trails
    .map(it => "{it.name} {it.fate.name}/{run.today.fates[it.feature_id].name}")
    .join(", ")
}

fn added(work: Bequest, id: Str) -> Text {
  work.run(id).today.added_features
    .map(it => "{it.name} {if it.is_lost { "lost" } else { "unknown" }}")
    .join(", ")
}

const as_recorded = "Charts unknown/unknown, Footnotes preserved/preserved, Tables lost/lost"
const unsure = "Charts unknown/unknown, Footnotes preserved/unknown, Tables lost/lost"

fn count(work: Bequest) -> Int { work.lab.cy.send(Server.runs.count_in_doubt()) }

fn falls_short(step: Int, evidence: Evidence) -> List<Doubt> {
  [Doubt { step, cause: :falls_short([Shortfall { name: "Footnotes", evidence }]) }]
}

test "a corrected typo casts doubt until it's confirmed, and the step is then flagged as changed" {
  play(() => {
    (work, _, id) = with_run()
    restarts = each(false, true)
    work.finish(id, "")
    expect fates(work, id) == as_recorded and count(work) == 0
    expect work.run(id).today.changed_steps.is_empty()

    change_method(work.lab.ann, work.entry(2), "Corrected.")
    if restarts {
      kill()
      start([])
    }

    expect work.run(id).today.doubts == [Doubt { step: 1, cause: :not_confirmed(:waiting) }]
    expect fates(work, id) == unsure and count(work) == 1
    for other in [copy work.lab.ann, signed_in("admin")] {
      expect other.send(Server.runs.count_in_doubt()) == 0
    }

    confirm_as(work.lab.bo, work.entry(2))
    _ = work.lab.confirmed("A > P > C", kept: ["Footnotes"])
    if restarts {
      kill()
      start([])
    }

    run = work.run(id)
    expect fates(work, id) == as_recorded and count(work) == 0
    expect run.today.doubts.is_empty() and run.today.changed_steps == [1]
    expect run.chain.steps[1].method == "Open it in Q, and save it as C."
  })
}

test "a dispute casts doubt while it lasts, and a step that now loses the feature has lost it" {
  play(() => {
    (work, _, id) = with_run()
    newer = work.lab.cy.send(Server.collections.add("Newer"))
    rival = work.lab.confirmed("A > P > B", lost: ["Footnotes"])
    expect work.run(id).today.doubts == falls_short(0, :disputed) and fates(work, id) == unsure
    expect work.lab.cy.send(Server.collections.list()).map(it => (copy it.id, it.runs_in_doubt))
      == [(copy work.id, 1), (copy newer, 0)]
    work.finish(id, "")

    withdraw_as(work.lab.ann, rival)
    expect work.run(id).today.doubts.is_empty() and fates(work, id) == as_recorded
    expect work.lab.cy.send(Server.collections.list())[0].id == newer

    work.lab.revise(work.entry(1), "A > P > B", kept: ["Tables"], lost: ["Footnotes"])
    expect work.run(id).today.doubts == falls_short(0, :lost)
    expect fates(work, id).contains("Footnotes preserved/lost") and count(work) == 1
    work.lab.revise(work.entry(1), "A > P > B")
    expect work.run(id).today.doubts == falls_short(0, :untested) and fates(work, id) == unsure
  })
}

test "better results don't improve a run, and another conversion doesn't stand for its step" {
  play(() => {
    (work, _, id) = with_run()
    everything = ["Charts", "Footnotes", "Tables"]
    work.lab.revise(work.entry(2), "B > Q > C", kept: everything)
    work.lab.revise(work.entry(1), "A > P > B", kept: everything)
    expect fates(work, id) == as_recorded and count(work) == 0

    // What it lost with another program, or between other kinds, says nothing of the run.
    work.lab.revise(work.entry(1), each("A > Q > B", "D > P > B", "A > P > D"), lost: ["Footnotes"])
    expect work.run(id).today.doubts == [Doubt { step: 0, cause: :other_conversion }]
    expect fates(work, id) == unsure
  })
}

test "a feature that it needn't keep casts no doubt, and one that's added since is unknown or lost" {
  play(() => {
    (work, _, id) = with_run()
    work.lab.revise(work.entry(1), "A > P > B", kept: ["Footnotes", "Index"], lost: [
      "Charts", "Macros",
    ])
    work.lab.revise(work.entry(2), "B > Q > C", kept: ["Footnotes", "Index"])
    expect fates(work, id) == "Charts unknown/lost, Footnotes preserved/preserved, Tables lost/lost"
    expect added(work, id) == "Index unknown, Macros lost" and count(work) == 0
  })
}

test "a feature that's added since is only lost by a standing step's own entry" {
  play(() => {
    (work, _, id) = with_run()
    work.lab.revise(work.entry(1), "A > P > B", kept: ["Footnotes", "Macros"])
    _ = work.lab.confirmed("A > P > B", lost: ["Macros"])
    work.lab.revise(work.entry(2), "B > P > C", lost: ["Macros"])
    expect added(work, id) == "Macros unknown"
  })
}

test "a run is still in doubt once a feature that it had to keep has left the catalogue" {
  play(() => {
    (work, part_id, id) = with_run()
    work.lab.revise(work.entry(1), "A > P > B")
    work.lab.revise(work.entry(2), "B > Q > C")
    work.lab.revise(work.entry(3), "B > Q > D")
    work.lab.remove_term(:feature, Wording { name: "Footnotes" })
    expect work.run(id).today.doubts == falls_short(0, :untested) + falls_short(1, :untested)
    expect work.part(part_id).stage == :started
      and work.part(part_id).named.must_keep == ["Footnotes"]
  })
}

test "an abandoned run isn't in doubt, but still says what's known today" {
  play(() => {
    (work, _, id) = with_run()
    standing = each(Standing.withdrawn, Standing.objected)
    if standing == :withdrawn {
      withdraw_as(work.lab.ann, work.entry(2))
    } else {
      object_as(work.lab.bo, work.entry(2))
    }

    expect work.run(id).today.doubts == [Doubt { step: 1, cause: :not_confirmed(standing) }]
    expect count(work) == 1
    work.abandon(id, "It's unsafe.")
    expect work.run(id).today.doubts.is_empty() and count(work) == 0
    expect fates(work, id) == unsure and work.run(id).today.changed_steps == [1]
  })
}
