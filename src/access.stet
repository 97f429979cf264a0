// Who may do what. Everyone who is signed in may read the whole reference, so these functions are
// about changing it. Mutations don't test the user themselves.
import calls
import ./roles { Role }

const only_testers = "Only testers can change the reference. An admin can make you one."

pub fn check_tester(rank: Int) {
  claim succeeds == (rank >= Role.tester.rank())

  if rank < Role.tester.rank() { fail calls.forbidden(only_testers) }
}
