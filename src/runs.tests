import calls { Edit }
import tasks
import test_tabs
import server/scenarios { kill, start, wait }
import ./account { signed_in }
import ./bequest { Bequest, bequest_in, new_bequest, part_of, with_run }
import ./collections
import ./main { play }
import ./people { id_of }
import ./required_text { UserName }
import ./term { Wording }
import ./unit { change_method, confirm_as, entry_ids_in, withdraw_as }

with scenarios

test "a run records its part and all that the finder says, and keeps that through any change" {
  play(() => {
    (work, part_id, id) = with_run()
    (lab, before) = (work.lab, work.run(id))
    expect before.chain == lab.reports("A", "C", ["Footnotes"])[0]
    expect before.named.part == part_of(lab, 40, "A", ["C"], ["Footnotes"])
    expect work.part(part_id).stage == :started

    work.lab.revise(work.entry(1), "A > Q > B", lost: ["Footnotes"])
    withdraw_as(work.lab.ann, work.entry(2))
    work.lab.remove_term(:program, Wording { name: "P", detail: "MS-DOS" })
    work.lab.remove_term(:feature, Wording { name: "Charts" })
    _ = lab.term(:feature, "Index")
    kill()
    start([])
    after = work.run(id)
    expect (after.chain, after.named, after.started_at)
      == (before.chain, before.named, before.started_at)
    expect (after.chain.steps[0].program, after.chain.steps[0].runs_on) == ("P", "MS-DOS")
  })
}

test "a run shows the people who signed its entries then, under today's names" {
  play(() => {
    (work, _, id) = with_run()
    admin = signed_in("admin")
    change_method(work.lab.bo, work.entry(2), "Another way.")
    confirm_as(admin, work.entry(2))
    for name in ["Ann", "Bo"] {
      (was, now) = (UserName.of(name), UserName.of("{name} de Wit"))
      change = Edit.of(was else panic("it's short"), now else panic("it's short"))
      _ = admin.send(Server.people.rename(id_of(admin, name.lower_ascii()), change))
    }

    step = copy work.run(id).chain.steps[1]
    expect (step.tested_by, step.confirmed_by) == ("Ann de Wit", "Bo de Wit")
  })
}

test "starting is refused if an entry or the part has changed, and works once she has looked again" {
  play(() => {
    work = new_bequest()
    id = work.add(40, "A", ["C"], ["Footnotes"])
    starting = Server.runs.start(work.id, id, work.choice(id))
    if each(true, false) {
      change_method(work.lab.ann, work.entry(2), "Another way.")
      confirm_as(work.lab.bo, work.entry(2))
    } else {
      work.change(id, part_of(work.lab, 38, "A", ["C"], ["Footnotes"]))
    }

    expect work.lab.cy.send(starting) fails e and e.message.contains("has changed")
    _ = work.start(id)
  })
}

test "starting is refused once the chain isn't among the part's shortest" {
  play(() => {
    work = new_bequest()
    id = work.add(40, "A", ["X", "C", "D", "Y"], ["Footnotes"])
    starting = Server.runs.start(work.id, id, work.choice(id))
    match each(0..5) {
      0 => _ = work.lab.confirmed("A > P > D", kept: ["Footnotes"])
      1 => _ = work.lab.confirmed("A > P > C", kept: ["Footnotes"])
      2 => _ = work.lab.confirmed("B > P > X", kept: ["Footnotes"])
      3 => _ = work.lab.confirmed("A > P > B", lost: ["Footnotes"])
      else => work.lab.remove_term(:kind, Wording { name: "Y" })
    }

    expect work.lab.cy.send(starting) fails e and e.message.contains("Look at it again")
  })
}

test "chains that are just as short don't stop a start, even if they're shown in its place" {
  play(() => {
    work = new_bequest()
    id = work.add(40, "A", ["C"], ["Footnotes"])
    starting = Server.runs.start(work.id, id, work.choice(id))
    for i in 0..5 {
      _ = work.lab.confirmed("B > Word {i} > C", kept: ["Footnotes", "Tables"])
    }

    expect not work.chains(id).has([work.entry(1), work.entry(2)])
    expect work.run(work.lab.cy.send(starting)).chain.steps[1].version.id == work.entry(2)
  })
}

test "a part that needs nothing can't be started, with or without a chain" {
  play(() => {
    work = new_bequest()
    steps = if each(true, false) {
      copy work.choice(work.add(1, "A", ["C"])).value.steps
    } else {
      []
    }

    id = work.add(1, "A", ["C", "A"])
    seen = Seen.of(Choice { part: work.part(id).named.part, steps })
    expect work.lab.cy.send(Server.runs.start(work.id, id, seen)) fails e and e.kind is :invalid
  })
}

test "of three starts at once only one works, and the part can't then be edited or removed" {
  play(() => {
    work = new_bequest()
    id = work.add(40, "A", ["C"])
    starting = Server.runs.start(work.id, id, work.choice(id))
    expect tasks.map_index(3, _ => work.lab.cy.post_call(starting).status()).sorted()
      == [200, 400, 400]
    expect work.change(id, part_of(work.lab, 38, "A", ["C"])) fails e
      and e.message.contains("already has a run")
    expect work.remove(id) fails e and e.message.contains("already has a run")
  })
}

test "a run is finished once and abandoned once, and stays when its part changes or goes" {
  play(() => {
    (work, part_id, id) = with_run()
    wait(1h)
    work.finish(id, "All 40 opened.")
    withdraw_as(work.lab.ann, work.entry(2))
    expect work.part(part_id).stage == :finished
    expect work.finish(id, "Again.") fails e and e.message.contains("already finished")
    for reason in ["", " ", "x".repeat(1_001)] {
      body = "\{\"collection_id\":\"{work.id}\",\"id\":\"{id}\",\"reason\":\"{reason}\"}"
      expect work.lab.cy.post("/_calls/runs/abandon", body).status() == 400
    }

    wait(1h)
    work.abandon(id, "Q garbles them.")
    expect work.abandon(id, "Again.") fails e and e.message.contains("been abandoned")
    expect work.part(part_id).prospect == :blocked

    work.change(part_id, part_of(work.lab, 38, "A", ["D"], ["Footnotes"]))
    second = work.start(part_id)
    expect entry_ids_in(work.run(second).chain) == [work.entry(1), work.entry(3)]
    work.abandon(second, "Not now.")
    expect work.finish(second, "") fails e and e.message.contains("been abandoned")
    work.remove(part_id)

    [latest, earliest] = work.shown().abandoned else panic("both runs stay")
    expect latest.id == second and latest.finished is none
    expect earliest.named.part.files == 40 and earliest.named.targets == ["C"]
    (some(finished), some(abandoned)) =
      (earliest.finished, earliest.abandoned) else panic("it has both endings")
    expect (finished.words, abandoned.words) == ("All 40 opened.", "Q garbles them.")
    expect 1h <= finished.at - earliest.started_at < 61m and 1h <= abandoned.at - finished.at < 61m
  })
}

test "nobody else can start, open, finish or abandon a run, and it goes with its collection" {
  play(() => {
    (work, _, id) = with_run()
    spare = work.add(1, "A", ["B"])
    starting = Server.runs.start(work.id, spare, work.choice(spare))
    other = match each(0..3) {
      0 => copy work.lab.ann
      1 => signed_in("admin")
      else => {
        work.lab.cy.send(Server.collections.delete(work.id))
        copy work.lab.cy
      }
    }

    expect other.send(starting) fails e and e.kind is :not_found
    expect other.send(Server.runs.one(work.id, id)) fails e and e.kind is :not_found
    expect other.send(Server.runs.finish(work.id, id, "")) fails e and e.kind is :not_found
    expect other.send(Server.runs.abandon(work.id, id, "No.")) fails e and e.kind is :not_found
  })
}

// A collection with 99 abandoned runs, and the ids of its two parts, which are both ready.
fn nearly_full() -> (Bequest, List<Text>) {
  work = new_bequest()
  ids: List<Text> = [work.add(40, "A", ["C"]), work.add(7, "A", ["B"])]
  starting = Server.runs.start(work.id, ids[0], work.choice(ids[0]))
  for _ in 0..99 { work.abandon(work.lab.cy.send(starting), "Not now.") }
  (work, ids)
}

test "a collection with 100 runs starts no more, but its live one can end" with test_tabs {
  set_time_limit(2m)
  play(() => {
    (work, ids) = nearly_full()
    last = work.start(ids[0])
    tab = work.open()
    tab.click("Start a run")
    expect tab.screen().contains("A collection can have 100 runs, counting abandoned ones.")
    expect work.part(ids[1]).stage == :ready

    work.finish(last, "")
    work.abandon(last, "Q garbles them.")
    expect work.shown().abandoned.size == 100
    expect work.start(ids[1]) fails e and e.message.contains("100 runs")

    other = bequest_in(work.lab)
    _ = other.start(other.add(7, "A", ["B"]))
  })
}

test "of two starts at once, only one gets a collection's last place" {
  set_time_limit(2m)
  play(() => {
    (work, ids) = nearly_full()
    starts = ids.map(id => Server.runs.start(work.id, id, work.choice(id)))
    expect tasks.map_index(2, i => work.lab.cy.post_call(starts[i]).status()).sorted() == [200, 400]
  })
}
