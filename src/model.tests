// Plays generated days at the unit, on the real server and on a plain model of NOTES.md, and
// compares what a curator is told. The model calls none of the server's code.
import calls { Edit, Seen }
import server/scenarios { TestClient, kill, start }
import ./advice { Question }
import ./catalogue
import ./collection { Part, Targets }
import ./collections
import ./disagreements { Disagreement }
import ./entries { Standing }
import ./entry { Outcome, Version }
import ./entry_form { EntryForm, FormFinding }
import ./finder
import ./leads { DeadEnd }
import ./main { play }
import ./parts { Stage }
import ./people { invited }
import ./plans
import ./queue
import ./report { Report }
import ./required_text { Outage }
import ./reviews
import ./runs { Choice, ShownRun }
import ./unit { edit_as, new_unit, versions_in }
import ./writing

// With so few kinds, features and people, the steps often meet.
const kind_count = 4

type Kind = Int where 0 <= it < kind_count
type Program = Int where 0 <= it < 2
type Pick = Int where 0 <= it < 8
type Person = ann | bo | cy | di  // Ann and Bo are testers, Cy is a curator, and Di is an admin.

data Conversion { from: Kind, program: Program, to: Kind, outcomes: [Outcome; 2] }

type Deed = revise(Conversion) | confirm | object | withdraw | restore

type Step =
  | write(Person, Conversion)
  | act(Person, Pick, Deed)
  | toggle_mark(Person, Program)
  | restart

// ## The model

// `vouched` is what it said when it was last confirmed, unless it has been withdrawn since.
data Note {
  conversion: Conversion,
  authors: List<Person>,
  standing: Standing,
  version: Int,
  vouched: Conversion? = none,
}

// Returns what becomes of an entry, or none if the deed is refused.
fn after(note: Note, person: Person, deed: Deed) -> Note? {
  if person == :cy or (note.standing == :withdrawn) != (deed == :restore) { return none }
  (is_author, next) = (note.authors.has(person), Note { ..note, version: note.version + 1 })
  match deed {
    :revise(conversion) if conversion == note.conversion => note
    :revise(conversion) if conversion.from != conversion.to => Note {
      ..next,
      conversion,
      authors: note.authors + [person],
      standing: :waiting,
    }
    :confirm if not is_author and note.standing != :confirmed => Note {
      ..next,
      standing: :confirmed,
      vouched: note.conversion,
    }
    :object if not is_author and note.standing != :objected => Note { ..next, standing: :objected }
    :withdraw if is_author or person == :di => Note { ..next, standing: :withdrawn, vouched: none }
    :restore if is_author or person == :di => Note { ..next, standing: :waiting }
    else => none
  }
}

fn positions(notes: [Note]) -> List<Int> { List.filled_by(notes.size, i => Int(i)) }

// The entries whose finding for a feature counts, for this one's conversion. A loss goes on
// counting after an edit or an objection.
fn finding(notes: [Note], at: Int, feature: Int, outcome: Outcome) -> List<Int> {
  mine = notes[at].conversion
  positions(notes).filter(i => {
    theirs = notes[i].vouched else return false
    (notes[i].standing == :confirmed or outcome == :lost)
      and (theirs.from, theirs.program, theirs.to) == (mine.from, mine.program, mine.to)
      and theirs.outcomes[feature] == outcome
  })
}

fn keeps(notes: [Note], at: Int, feature: Int) -> Bool {
  notes[at].conversion.outcomes[feature] == :kept
    and finding(notes, at, feature, :lost).all(i => i == at)
}

// The entries that disagree about any of these features, if this one's are disputed.
fn sides(notes: [Note], at: Int, features: [Int]) -> List<Int> {
  disputed = features.filter(it => {
    notes[at].conversion.outcomes[it] == :kept and not keeps(notes, at, it)
  })

  positions(notes).filter(i => {
    disputed.any(it => (finding(notes, at, it, :kept) + finding(notes, at, it, :lost)).has(i))
  })
}

fn shortest(notes: [Note], from: Int, to: Int, must_keep: [Int]) -> List<List<Int>> {
  shortest_by(notes, from, to, i => {
    notes[i].standing == :confirmed and must_keep.all(it => keeps(notes, i, it))
  })
}

// Tries every walk of one step, then of two, and so on. A chain is its entries' positions.
fn shortest_by(notes: [Note], from: Int, to: Int, is_usable: fn(Int) -> Bool) -> List<List<Int>> {
  usable = positions(notes).filter(is_usable)
  var walks: List<(List<Int>, Int)> = [([], from)]
  for _ in 1..kind_count {
    walks = walks.flat_map(((walk, end)) => {
      usable
        .filter(i => notes[i].conversion.from == end)
        .map(i => (walk + [i], Int(notes[i].conversion.to)))
    })

    arrived = walks.filter(it => it.1 == to).map(it => copy it.0)
    if not arrived.is_empty() { return arrived }
  }

  []
}

fn fates(notes: [Note], chain: [Int]) -> List<Text> {
  List.filled_by(2, feature => {
    found = chain.map(i => notes[i].conversion.outcomes[feature])
    if chain.all(i => keeps(notes, i, feature)) {
      "preserved"
    } else if found.has(:lost) {
      "lost"
    } else {
      "unknown"
    }
  })
}

fn preserved(notes: [Note], chain: [Int]) -> Int {
  fates(notes, chain).count(it => it == "preserved")
}

fn marked_steps(notes: [Note], marked: [Bool], chain: [Int]) -> List<Bool> {
  chain.map(i => marked[notes[i].conversion.program])
}

// The higher this is, the earlier a chain comes.
fn merit(notes: [Note], marked: [Bool], chain: [Int]) -> (Bool, Int) {
  (not marked_steps(notes, marked, chain).has(true), preserved(notes, chain))
}

// ## The two side by side

data SavedPlan { from: Int, to: Int, must_keep: List<Int>, steps: List<(Int, Int)> }

data World {
  people: List<TestClient>,
  kinds: List<Text>,
  features: List<Text>,
  programs: List<Text>,
  ids: List<Text> = [],
  notes: List<Note> = [],
  marked: List<Bool> = [false, false],  // for each program
  plans: List<SavedPlan> = [],
}

fn new_world() -> World {
  lab = new_unit()
  World {
    people: [copy lab.ann, copy lab.bo, copy lab.cy, invited("Di", :admin).0],
    kinds: List.filled_by(kind_count, i => lab.term(:kind, "Kind {i}")),
    features: [lab.term(:feature, "Bold"), lab.term(:feature, "Tables")],
    programs: [lab.term(:program, "Word 6"), lab.term(:program, "Writer")],
  }
}

fn World.client(self, person: Person) -> read TestClient { @people[Int(person)] }

fn World.form(self, conversion: Conversion) -> EntryForm {
  EntryForm {
    from_id: @kinds[conversion.from],
    program_id: @programs[conversion.program],
    to_id: @kinds[conversion.to],
    findings: List.filled_by(2, i => FormFinding {
      feature_id: @features[i],
      outcome: conversion.outcomes[i],
    }),
    method: "Save as.",
  }
}

fn World.question(self, from: Int, to: Int, must_keep: [Int]) -> Question {
  Question {
    from_id: @kinds[from],
    to_id: @kinds[to],
    must_keep: must_keep.map(i => copy @features[i]),
  }
}

fn World.write(edit self, person: Person, conversion: Conversion) {
  call = Server.writing.add(@form(conversion))
  if person == :cy or conversion.from == conversion.to {
    expect @client(person).send(call) fails e and e.kind is :forbidden | :invalid
    return
  }

  @ids.push(@client(person).send(call))
  @notes.push(Note { conversion, authors: [person], standing: :waiting, version: 1 })
}

fn World.send(self, person: Person, at: Int, deed: Deed) {
  (client, id) = (@client(person), @ids[at])
  seen = Seen.of(Version { id, number: @notes[at].version })
  match deed {
    :revise(conversion) => edit_as(client, id, @form(conversion))
    :confirm => client.send(Server.reviews.confirm(seen, ""))
    :object => client.send(Server.reviews.object(seen, "No."))
    :withdraw => client.send(Server.reviews.withdraw(seen, "No."))
    :restore => client.send(Server.reviews.restore(seen))
  }
}

fn World.act(edit self, person: Person, at: Int, deed: Deed) {
  if after(@notes[at], person, deed) is some(next) {
    @send(person, at, deed)
    @notes[at] = next
  } else {
    expect @send(person, at, deed) fails e and e.kind is :forbidden | :invalid
  }
}

fn World.toggle_mark(edit self, person: Person, program: Program) {
  (client, id) = (@client(person), @programs[program])
  was: Outage? = if @marked[program] { "Broken." } else { none }
  reply = if @marked[program] {
    client.post_call(Server.catalogue.put_back_in_use(id, Seen.of(was)))
  } else {
    client.post_call(Server.catalogue.mark_out_of_use(id, Seen.of(was), "Broken."))
  }

  expect reply.status() == if person == :cy { 403 } else { 200 }
  if person != :cy { @marked[program] = not @marked[program] }
}

fn World.position(self, id: Str) -> Int { @ids.find(id) else panic("no such entry was written") }

fn World.chain_in(self, shown: Report) -> List<Int> {
  shown.steps.map(step => @position(step.version.id))
}

// She's shown the best of the chains in order, each with its warnings.
fn World.check_order(self, best: [Report], chains: [List<Int>]) {
  offered = best.map(shown => @chain_in(shown))
  expect offered.map(chain => merit(@notes, @marked, chain))
    == chains.map(chain => merit(@notes, @marked, chain)).sorted().reversed()[..offered.size]
  expect best.map(shown => shown.outages.map(it => it is not none))
    == offered.map(chain => marked_steps(@notes, @marked, chain))
  for shown in best {
    for step in shown.steps { @check_other_losses(step) }
  }
}

fn World.check_other_losses(self, step: report.Step) {
  at = @position(step.version.id)
  for feature, id in @features {
    is_untested = @notes[at].conversion.outcomes[feature] == :untested
    expect step.other_losses.filter(it => it.feature_ids.has(id)).map(it => @position(it.entry_id))
      == finding(@notes, at, feature, :lost).filter(_ => is_untested)
  }
}

// She's told that a way could open just if one could, and confirming what's listed would open it.
fn World.check_unconfirmed(self, from: Int, to: Int, must_keep: [Int], hints: DeadEnd) {
  hopeful = shortest_by(@notes, from, to, i => {
    @notes[i].standing is :confirmed | :waiting and must_keep.all(it => keeps(@notes, i, it))
  })

  var later = copy @notes
  for it in hints.unconfirmed {
    edit note = later[@position(it.id)]
    note.standing = :confirmed
    note.vouched = note.conversion
  }

  expect shortest(later, from, to, must_keep).is_empty() == hopeful.is_empty()
  expect hints.unconfirmed.is_empty() == hopeful.is_empty()
}

fn World.sides_in(self, shown: [Disagreement]) -> List<List<Int>> {
  shown.map(it => it.sides.map(side => @position(side.summary.id)))
}

// She's told of the disputes on one of the chains that she'd have without any.
fn World.check_disagreements(self, from: Int, to: Int, must_keep: [Int], hints: DeadEnd) {
  trusting = shortest_by(@notes, from, to, i => {
    @notes[i].standing == :confirmed
      and must_keep.all(it => @notes[i].conversion.outcomes[it] == :kept)
  })

  told = @sides_in(hints.disagreements)
  expect told.is_empty() == trusting.is_empty()
  expect told.is_empty() or trusting.any(chain => {
    told == chain.map(i => sides(@notes, i, must_keep)).filter(it => not it.is_empty())
  })
}

// A tester is told of each disagreement once.
fn World.check_queue(self) {
  due = positions(@notes)
    .filter(i => @notes[i].standing == :confirmed and not sides(@notes, i, [0, 1]).is_empty())
    .map(i => {
      rivals = [0, 1].flat_map(it => finding(@notes, i, it, :kept))
      Set.of(rivals.flat_map(it => sides(@notes, it, [0, 1]))).keys().sorted()
    })

  expect @sides_in(@client(:bo).send(Server.queue.to_settle())).sorted()
    == Set.of(due).keys().sorted()
}

// Where she can start from, and where she can get to from the first kind.
fn World.check_leads(self, must_keep: [Int]) {
  var starts = List<(Text, Int)>(), destinations = List<(Text, Int)>()
  for kind, id in @kinds {
    count = positions(@notes).count(i => {
      (@notes[i].standing, Int(@notes[i].conversion.from)) == (:confirmed, Int(kind))
        and must_keep.all(it => keeps(@notes, i, it))
    })

    if count > 0 { starts.push((id, count)) }
    if kind > 0 and shortest(@notes, 0, kind, must_keep).first() is some(chain) {
      destinations.push((id, chain.size))
    }
  }

  question = Question { ..@question(0, 0, must_keep), to_id: "" }
  expect @client(:cy).send(Server.finder.ask(question)) is :needs_target(reached)
    and reached.map(it => (copy it.id, it.count)) == destinations
  expect @client(:cy).send(Server.finder.ask(Question { ..question, from_id: "" }))
      is :needs_start(offered)
    and offered.map(it => (copy it.id, it.count)) == starts
}

// Cy asks, and saves the last of the chains that she's offered.
fn World.ask(edit self, from: Int, to: Int, must_keep: [Int]) {
  (question, chains) = (@question(from, to, must_keep), shortest(@notes, from, to, must_keep))
  answer = @client(:cy).send(Server.finder.ask(question))
  if answer is :dead_end(hints) {
    steps_without = must_keep.filter_map(feature => {
      others = must_keep.filter(it => it != feature)
      shortest(@notes, from, to, others)
        .first()
        .map(chain => (copy @features[feature], Int(chain.size)))
    })

    expect chains.is_empty() and hints.obstacles.map(it => (copy it.id, it.count)) == steps_without
    expect hints.has_chain_at_any_cost == not shortest(@notes, from, to, []).is_empty()
    @check_unconfirmed(from, to, must_keep, hints)
    @check_disagreements(from, to, must_keep, hints)
    return
  }

  :found(_, best, equally_short, runnable) = answer else panic("that's a proper question")
  offered = best.map(shown => @chain_in(shown))
  expect equally_short == chains.size and offered.all(chain => chains.has(chain))
  expect Set.of(offered).size == min(chains.size, 5)
  expect runnable == chains.count(chain => not marked_steps(@notes, @marked, chain).has(true))
  @check_order(best, chains)
  expect best.map(shown => shown.trails.map(it => "{it.fate.name}"))
    == offered.map(chain => fates(@notes, chain))

  last = best.size - 1
  @client(:cy).send(Server.plans.save(question, versions_in(best[last]), "Letters"))
  @plans.push(SavedPlan {
    from,
    to,
    must_keep,
    steps: offered[last].map(i => (i, @notes[i].version)),
  })
}

fn World.health_of(self, plan: SavedPlan) -> plans.Health {
  chains = shortest(@notes, plan.from, plan.to, plan.must_keep)
  if chains.is_empty() { return :broken }
  is_unchanged = plan.steps.all(((at, version)) => @notes[at].version == version)
  if is_unchanged and chains.has(plan.steps.map(it => it.0)) { :holds } else { :replaced }
}

fn World.compare(edit self) {
  expect @client(:cy).send(Server.entries.list()).map(it => it.standing)
    == @notes.map(it => it.standing)
  expect @client(:cy).send(Server.plans.list()).map(it => it.health)
    == @plans.reversed().map(it => @health_of(it))
  wishes: List<List<Int>> = [[], [1], [0, 1]]
  for must_keep in wishes { @ask(0, kind_count - 1, must_keep) }
  @check_leads([1])
  @check_queue()
}

// Each day starts with two confirmed entries for each step of the way from the first kind to the
// last, since generated steps would seldom build a long chain.
test "a curator is told what a plain model would tell her" (
  tests: [(Program, [Outcome; 2]); 6],
  steps: [Step; 8],
) with scenarios {
  set_time_limit(5m)
  play(() => {
    var world = new_world()
    for i, (program, outcomes) in tests {
      world.write(:ann, Conversion { from: i / 2, program, to: i / 2 + 1, outcomes })
      world.act(:bo, i, :confirm)
    }

    world.compare()
    for step in steps {
      match step {
        :write(person, conversion) => world.write(person, conversion)
        :act(person, pick, deed) =>
          world.act(person, world.notes.size - 1 - pick % world.notes.size, deed)
        :toggle_mark(person, program) => world.toggle_mark(person, program)
        :restart => {
          kill()
          start([])
        }
      }

      world.compare()
    }
  })
}

// ## Collections

// A part always starts from the first kind.
data Wish { targets: List<Int>, must_keep: List<Int> }

// `conversions`, `versions` and `fates` are those of the chain when the run started.
data Job {
  id: Text,
  part: Int,
  chain: List<Int>,
  conversions: List<Conversion>,
  versions: List<Int>,
  fates: List<Text>,
  is_finished: Bool = false,
  is_live: Bool = true,
}

fn chains_for(notes: [Note], wish: Wish) -> List<List<Int>> {
  for length in 1..kind_count {
    for target in wish.targets {
      chains = shortest(notes, 0, target, wish.must_keep)
      if chains.first()?.size == length { return chains }
    }
  }

  []
}

fn stands(notes: [Note], job: Job, step: Int) -> Bool {
  (note, was) = (notes[job.chain[step]], job.conversions[step])
  note.standing == :confirmed
    and (note.conversion.from, note.conversion.program, note.conversion.to)
      == (was.from, was.program, was.to)
}

fn steps_of(job: Job) -> List<Int> { List.filled_by(job.chain.size, i => Int(i)) }

fn fate_today(notes: [Note], job: Job, feature: Int) -> Text {
  standing = steps_of(job).filter(i => stands(notes, job, i)).map(i => job.chain[i])
  if job.fates[feature] == "lost"
      or standing.any(at => notes[at].conversion.outcomes[feature] == :lost) {
    return "lost"
  }

  is_sure = standing.size == job.chain.size and standing.all(at => keeps(notes, at, feature))
  if job.fates[feature] == "preserved" and is_sure { "preserved" } else { "unknown" }
}

fn is_in_doubt(notes: [Note], job: Job, wish: Wish) -> Bool {
  job.is_live
    and (steps_of(job).any(i => not stands(notes, job, i))
      or wish.must_keep.any(it => fate_today(notes, job, it) != "preserved"))
}

data Desk { id: Text, wishes: List<Wish>, part_ids: List<Text>, jobs: List<Job> = [] }

fn World.part(self, wish: Wish) -> Part {
  Part {
    from_id: @kinds[0],
    files: 1,
    target_ids: Targets.of(wish.targets.map(i => copy @kinds[i])) else panic("they all differ"),
    must_keep: wish.must_keep.map(i => copy @features[i]),
  }
}

fn World.new_desk(self) -> Desk {
  wishes: List<Wish> = [
    Wish { targets: [3], must_keep: [] },
    Wish { targets: [3, 2], must_keep: [0] },
    Wish { targets: [2, 3, 1], must_keep: [1] },
    Wish { targets: [3, 1], must_keep: [0, 1] },
  ]

  id = @client(:cy).send(Server.collections.add("Disks"))
  Desk {
    id,
    part_ids: wishes.map(it => @client(:cy).send(Server.parts.add(id, @part(it)))),
    wishes,
  }
}

// Cy tries the shortest ways to each target, safe or not, beginning with those that should be
// refused.
fn World.start(self, edit desk: Desk, part: Int) {
  wish = copy desk.wishes[part]
  due = chains_for(@notes, wish)
  walks = wish.targets.flat_map(to => {
    shortest_by(@notes, 0, to, _ => true) + shortest(@notes, 0, to, wish.must_keep)
  })

  for chain in walks.sorted_by(it => due.has(it)) {
    steps = chain.map(i => Version { id: @ids[i], number: @notes[i].version })
    call =
      Server.runs.start(desk.id, desk.part_ids[part], Seen.of(Choice { part: @part(wish), steps }))
    if not due.has(chain) or desk.jobs.any(it => it.part == part and it.is_live) {
      expect @client(:cy).send(call) fails e and e.kind is :invalid
      continue
    }

    desk.jobs.push(Job {
      id: @client(:cy).send(call),
      part,
      conversions: chain.map(i => copy @notes[i].conversion),
      versions: chain.map(i => @notes[i].version),
      fates: fates(@notes, chain),
      chain,
    })
  }
}

fn World.end(self, edit desk: Desk, pick: Pick, finishes: Bool) {
  if desk.jobs.is_empty() { return }
  edit job = desk.jobs[pick % desk.jobs.size]
  reply = if finishes {
    @client(:cy).post_call(Server.runs.finish(desk.id, job.id, ""))
  } else {
    @client(:cy).post_call(Server.runs.abandon(desk.id, job.id, "No."))
  }

  is_allowed = job.is_live and not (finishes and job.is_finished)
  expect reply.status() == if is_allowed { 200 } else { 400 }
  if is_allowed and finishes { job.is_finished = true } else if is_allowed { job.is_live = false }
}

fn World.check_run(self, job: Job, wish: Wish, shown: ShownRun) {
  expect shown.id == job.id and @chain_in(shown.chain) == job.chain
  expect shown.chain.outages.all(it => it is none)
  expect shown.chain.trails.map(it => "{it.fate.name}") == job.fates
  expect @features.map(id => "{shown.today.fates[id].name}")
    == List.filled_by(2, feature => fate_today(@notes, job, feature))
  expect shown.today.changed_steps
    == steps_of(job).filter(i => @notes[job.chain[i]].version != job.versions[i])
  expect shown.today.doubts.is_empty() != is_in_doubt(@notes, job, wish)
  expect shown.today.doubts.map(it => it.step) == steps_of(job).filter(i => {
    is_sound = stands(@notes, job, i) and wish.must_keep.all(it => keeps(@notes, job.chain[i], it))
    job.is_live and not is_sound
  })
}

fn World.check_desk(self, desk: Desk) {
  shown = @client(:cy).send(Server.collections.one(desk.id))
  for i, wish in desk.wishes {
    (part, chains) = (shown.parts[i], chains_for(@notes, wish))
    if desk.jobs.first_where(it => it.part == i and it.is_live) is some(job) {
      expect part.stage == if job.is_finished { Stage.finished } else { Stage.started }
      :live_run(run) = part.prospect else panic("it has a run")
      @check_run(job, wish, run)
    } else if part.prospect is :ready(offer) {
      expect offer.equally_short == chains.size and offer.best.all(it => chains.has(@chain_in(it)))
      @check_order(offer.best, chains)
    } else {
      expect part.stage == :blocked and chains.is_empty()
    }
  }

  abandoned = desk.jobs.filter(it => not it.is_live).reversed()
  expect shown.abandoned.size == abandoned.size
  for i, job in abandoned { @check_run(job, desk.wishes[job.part], shown.abandoned[i]) }
  expect @client(:cy).send(Server.runs.count_in_doubt())
    == desk.jobs.count(it => is_in_doubt(@notes, it, desk.wishes[it.part]))
}

// `retest` is what a tester does most often: a new result, confirmed, for the same conversion.
type Chore =
  | write(Conversion)
  | act(Person, Pick, Deed)
  | retest(Pick, [Outcome; 2], is_new_entry: Bool)
  | toggle_mark(Program)
  | start_all
  | end(Pick, finishes: Bool)
  | restart

fn World.write_confirmed(edit self, conversion: Conversion) {
  @write(:ann, conversion)
  if conversion.from != conversion.to { @act(:di, @notes.size - 1, :confirm) }
}

// Each day starts with runs on a way that keeps everything, and with some other entries.
test "a collection and its runs say what a plain model would" (
  others: [Conversion; 2],
  chores: [Chore; 10],
) with scenarios {
  set_time_limit(5m)
  play(() => {
    var world = new_world()
    for i in 0..3 {
      world.write_confirmed(Conversion { from: i, program: 0, to: i + 1, outcomes: [:kept, :kept] })
    }

    for conversion in others { world.write_confirmed(conversion) }
    var desk = world.new_desk()
    world.check_desk(desk)
    for part in 0..desk.wishes.size { world.start(edit desk, part) }
    for chore in chores {
      match chore {
        :write(conversion) => world.write_confirmed(conversion)
        :act(person, pick, deed) => world.act(person, pick % world.notes.size, deed)
        :retest(pick, outcomes, is_new_entry) => {
          at = pick % world.notes.size
          conversion = Conversion { ..world.notes[at].conversion, outcomes }
          if is_new_entry {
            world.write_confirmed(conversion)
          } else {
            world.act(:ann, at, :revise(conversion))
            world.act(:bo, at, :confirm)
          }
        }
        :toggle_mark(program) => world.toggle_mark(:ann, program)
        :start_all => for part in 0..desk.wishes.size { world.start(edit desk, part) }
        :end(pick, finishes) => world.end(edit desk, pick, finishes)
        :restart => {
          kill()
          start([])
        }
      }

      world.check_desk(desk)
    }
  })
}
