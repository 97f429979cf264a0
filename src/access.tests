import calls { Edit, Seen }
import server/access_test { Customer }
import server/scenarios { anonymous }
import server/two_worlds
import ./account { signed_in }
import ./advice { Question }
import ./bequest { new_bequest, part_of }
import ./collections
import ./parts
import ./runs { Choice }
import ./main { play }
import ./people { invited }
import ./term { Wording }
import ./unit { Unit, change_method, new_unit, object_as, restore_as, withdraw_as }
import ./finder

// This fails if a user can see or change what's another's, or use what's only for admins. It finds
// each export by itself. The reference is the whole unit's, so that's listed as shared.
test "each route keeps users apart" with scenarios {
  set_time_limit(5m)
  access_test.run(play, set_up_users, [
    :shared("/_calls/account/join"),
    :shared("/_calls/reset/*"),
    :shared("/_calls/catalogue/*"),
    :shared("/_calls/entries/*"),
    :shared("/_calls/finder/*"),
    :shared("/_calls/queue/*"),
    :shared("/_calls/reviews/*"),
    :shared("/_calls/writing/*"),
    :shared("/entries.csv"),
    // A plan is private, but it's made of the terms and entries that everyone shares.
    :shared_input("POST /_calls/plans/save", "from_id"),
    :shared_input("POST /_calls/plans/save", "to_id"),
    :shared_input("POST /_calls/plans/save", "must_keep"),
    :shared_input("POST /_calls/plans/save", "id"),
    // So is a part.
    :shared_input("POST /_calls/parts/*", "from_id"),
    :shared_input("POST /_calls/parts/*", "target_ids"),
    :shared_input("POST /_calls/parts/*", "must_keep"),
    :shared_input("POST /_calls/runs/start", "from_id"),
    :shared_input("POST /_calls/runs/start", "target_ids"),
    :shared_input("POST /_calls/runs/start", "must_keep"),
    :shared_input("POST /_calls/runs/start", "id"),
    // A run lists every feature in the catalogue, whoever added it. The last test here shows that
    // these replies have nothing of another's collections.
    :shared_reply("POST /_calls/runs/one"),
    :shared_reply("POST /_calls/collections/one"),
  ])
}

// The test above lets a `:shared` route send anything. This one plays a scene twice, changing only
// a secret, and fails if any route then sends an outsider something different.
test "only an admin can tell what a member's email address is" with scenarios {
  set_time_limit(5m)
  two_worlds.run(play, worlds => {
    (admin, (bo, _), visitor) = (signed_in("admin"), invited("bo", :tester), anonymous())
    _ = worlds.secretly_either(
      owner: admin,
      outsiders: [copy bo, copy visitor],
      () => admin.post_call(Server.people.invite("Ann", "ann@example.com", :curator)),
      () => admin.post_call(Server.people.invite("Ann", "amy@example.com", :curator)),
    )
    use_every_route(Unit { ann: copy bo, bo: copy admin, cy: copy bo }, "bo")
    for outsider in [copy bo, copy visitor] {
      _ = outsider.post_call(Server.finder.ask(Question { from_id: "", to_id: "", must_keep: [] }))
      _ = outsider.post_call(Server.runs.one("", ""))
    }
  })
}

test "nobody can tell that a curator has a plan" with scenarios {
  set_time_limit(5m)
  two_worlds.run(play, worlds => {
    lab = new_unit()
    _ = lab.confirmed("WordStar > Word 6 > RTF")
    saving = lab.saving_plan("WordStar", "RTF", title: "The Mulder bequest")
    (admin, visitor) = (signed_in("admin"), anonymous())
    _ = worlds.secretly(
      owner: lab.cy,
      outsiders: [copy lab.ann, copy admin, copy visitor],
      () => lab.cy.post_call(saving),
    )
    for outsider in [copy lab.ann, copy admin, copy visitor] {
      _ = outsider.post_call(Server.finder.ask(lab.question("WordStar", "RTF")))
    }
  })
}

test "nobody can tell that a curator has a collection, a part, or a run in doubt" with scenarios {
  set_time_limit(5m)
  two_worlds.run(play, worlds => {
    work = new_bequest()
    (lab, part_id) = (work.lab, work.add(40, "A", ["C"], ["Footnotes"]))
    outsiders = [copy lab.ann, signed_in("admin")]
    adding = Server.parts.add(work.id, part_of(lab, 2, "A", ["C"], ["Charts"]))
    (part, choice) = (copy work.part(part_id).named.part, work.choice(part_id))
    _ = worlds.secretly(owner: lab.cy, outsiders: outsiders, () => {
      _ = lab.cy.send(Server.collections.add("The De Wit papers"))
      _ = lab.cy.send(adding)
      lab.cy.post_call(Server.runs.start(work.id, part_id, choice))
    })

    for outsider in outsiders {
      _ = outsider.post_call(Server.finder.ask(lab.question("A", "C")))
      _ = outsider.post_call(lab.saving_plan("A", "C", steps: choice.value.steps, title: "Mine"))
      _ = outsider.post_call(Server.collections.rename(work.id, Edit.of("Disks", "Mine")))
      _ = outsider.post_call(Server.parts.update(work.id, part_id, Edit.of(part, part)))
      _ = outsider.post_call(Server.parts.remove(work.id, part_id, Seen.of(part)))
      _ = outsider.post_call(Server.runs.start(work.id, part_id, choice))
      _ = outsider.post_call(Server.runs.one(work.id, part_id))
    }

    withdraw_as(work.lab.ann, work.entry(2))
    work.lab.remove_term(:feature, Wording { name: "Charts" })
  })
}

// What a curator may use is listed after `except`, so that a route that's added later is refused
// too.
const not_for_curators = """
  /_calls/catalogue/* /_calls/reviews/* /_calls/writing/*
  except /_calls/catalogue/list /_calls/catalogue/everything /_calls/writing/form
  """

// This is called for each of two users, on one server. If the test can't make an export work, it
// prints a line to add here, and a release waits for that.
fn set_up_users(name: Str) -> Customer {
  ((tester, _), curator) = (invited(name, :tester), invited("curator-{name}").0)
  (signed_out, admin) = (invited("old-{name}").0, signed_in("admin"))
  expect signed_out.post("/_calls/sign_out", "").status() == 204
  (leaver, leaver_id) = invited("left-{name}", :tester)
  use_every_route(Unit { ann: copy tester, bo: copy leaver, cy: copy tester }, name)
  lab = Unit { ann: copy tester, bo: copy leaver, cy: copy leaver }
  _ = lab.confirmed("{name} 3 > {name} > {name} 4")
  lab.save_plan("{name} 3", "{name} 4", title: "Left behind")
  Customer {
    people: [tester],
    staff: [copy admin],
    staff_only: ["/_calls/people/*"],
    refused: [(signed_out, "/_calls/account/me"), (curator, not_for_curators)],
    leavers: [(leaver, admin.new_call(Server.people.set_disabled(leaver_id, true)))],
  }
}

// The test can't guess an entry's version, so this shows it a call of each route that works.
fn use_every_route(lab: Unit, name: Str) {
  id = lab.confirmed("{name} 1 > {name} > {name} 2", kept: [name])
  lab.save_plan("{name} 1", "{name} 2", title: "{name}'s letters")
  use_collections(lab, name)
  lab.mark(name)
  lab.put_back(name)
  object_as(lab.bo, id)
  change_method(lab.ann, id, "Another way.")
  withdraw_as(lab.ann, id)
  restore_as(lab.ann, id)
}

fn use_collections(lab: Unit, name: Str) {
  id = lab.cy.send(Server.collections.add("Disks"))
  _ = lab.cy.send(Server.collections.rename(id, Edit.of("Disks", "{name}'s disks")))
  part = part_of(lab, 40, "{name} 1", ["{name} 2"], [name])
  [kept, spare] = List.filled_by(2, _ => lab.cy.send(Server.parts.add(id, part))) else never
  _ = lab.cy.send(Server.parts.update(id, kept, Edit.of(part, part)))
  lab.cy.send(Server.parts.remove(id, spare, Seen.of(part)))
  steps = lab.steps("{name} 1", "{name} 2")
  starting = Server.runs.start(id, kept, Seen.of(Choice { part, steps }))
  run_id = lab.cy.send(starting)
  lab.cy.send(Server.runs.finish(id, run_id, "{name}'s note"))
  lab.cy.send(Server.runs.abandon(id, run_id, "{name}'s reason"))
  _ = lab.cy.send(starting)
}
