// Who may do what. Everyone who is signed in may read the whole reference, so these functions are
// about changing it. Mutations don't test the user themselves.
import calls
import ./roles { Role }
import ./state { State }
import ./term { Term }

const only_testers = "Only testers can change the reference. An admin can make you one."

pub fn check_tester(rank: Int) {
  claim succeeds == (rank >= Role.tester.rank())

  if rank < Role.tester.rank() { fail calls.forbidden(only_testers) }
}

pub fn term_to_change(db: State, rank: Int, id: Str) -> Term {
  check_tester(rank)
  db.terms.get(id) else fail calls.not_found("That has been removed from the catalogue.")
}
