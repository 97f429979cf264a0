// Follows one feature along a chain, given what each step's tests found.

// A step's entry gives the outcome. Its "kept" is disputed if another test's loss of the feature
// counts.
pub type Evidence = kept | disputed | lost | untested

// Where a feature stands after a step.
pub type Mark =
  | intact  // Every step so far has kept it.
  | lost_here
  | untested_here
  | disputed_here
  | in_doubt  // This step keeps it, but an earlier one is untested or disputed.
  | gone      // An earlier step lost it, and no later one can bring it back.

// Where it stands at the end.
pub type Fate = preserved | unknown | lost

pub fn fate(outcomes: [Evidence]) -> Fate {
  claim (result == :preserved) == (every outcome in outcomes { outcome == :kept })
  claim (result == :lost) == (any outcome in outcomes { outcome == :lost })

  if outcomes.has(:lost) { return :lost }
  if outcomes.all(it => it == :kept) { :preserved } else { :unknown }
}

// Each step has just the mark that's described above.
pub spec fn are_marks_of(drawn: [Mark], outcomes: [Evidence]) -> Bool {
  drawn.size == outcomes.size and every step in 0..outcomes.size {
    was_lost = any i in 0..step { outcomes[i] == :lost }
    (drawn[step] == :intact) == (every i in 0..=step { outcomes[i] == :kept })
      and (drawn[step] == :lost_here) == (outcomes[step] == :lost and not was_lost)
      and (drawn[step] == :untested_here) == (outcomes[step] == :untested and not was_lost)
      and (drawn[step] == :disputed_here) == (outcomes[step] == :disputed and not was_lost)
      and (drawn[step] == :gone) == was_lost
  }
}

pub fn marks(outcomes: [Evidence]) -> List<Mark> {
  claim are_marks_of(result, outcomes)

  List.filled_by(outcomes.size, step => mark(fate(outcomes[..step]), outcomes[step]))
}

table mark(so_far: Fate, outcome: Evidence) -> Mark {
  :lost      | _         => :gone
  _          | :lost     => :lost_here
  _          | :untested => :untested_here
  _          | :disputed => :disputed_here
  :unknown   | :kept     => :in_doubt
  :preserved | :kept     => :intact
}

expect marks([:kept, :lost, :kept, :lost]) == [:intact, :lost_here, :gone, :gone]
expect marks([:untested, :kept, :lost]) == [:untested_here, :in_doubt, :lost_here]
expect marks([:disputed, :kept, :lost, :disputed]) == [:disputed_here, :in_doubt, :lost_here, :gone]
expect fate([:disputed, :kept]) == :unknown
expect fate([:untested, :kept]) == :unknown
expect fate([:untested, :lost, :kept]) == :lost
