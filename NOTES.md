# Notes

## Rules that must always hold

### Chains
1. A feature that's lost, untested or disputed at any step is never reported as preserved at the end.
2. A recommended chain has only confirmed entries, and each keeps every feature that was asked for,
   beyond dispute. If there is such a chain, one is found, and none has fewer steps, even if only a
   longer one is runnable.
3. A chain that's offered, folded or on paper too, names every feature whose loss counts at any step,
   and every program of its that's out of use.

### Entries and the catalogue
4. Nobody confirms an entry that she wrote or has edited, nobody confirms in another's name, and a
   tester confirms only the version that she was shown.
5. An entry that has been edited is out of every recommended chain until someone else confirms it.
6. Neither an edit nor an objection ever turns a disputed feature into a preserved one.
7. No entry is deleted. Each change to one is in its history, which is never rewritten.
8. A kind, program or feature that an entry uses is never renamed or removed. Such a program keeps
   what it runs on, and such a feature its description. Otherwise an entry could say something that
   nobody has confirmed.
9. Marking a program out of use, or putting it back, changes no entry, plan or run, and puts no run in
   doubt.

### Collections
10. Nothing that anyone else sees or may do depends on someone's collections.
11. A part is never saved with anything other than what its form shows.
12. What a run recorded never changes, whatever happens to the entries, the catalogue or its part.
13. A run never says that a feature is preserved today unless it was so recorded, and every step still
    stands and keeps it beyond dispute.

### People
14. Nobody gets in by the invitation of someone who's no longer an active admin.
15. Nobody is given a name that has been a colleague's.
16. Each person may see and do only this:

| | Visitor | Curator | Tester | Admin |
|-|-|-|-|-|
| Read entries and the catalogue, and find chains | no | yes | yes | yes |
| Keep plans and collections, which only their owner sees | no | yes | yes | yes |
| Write, edit and confirm entries, object to them, and keep the catalogue | no | no | yes | yes |
| Mark a program out of use, or put it back | no | no | yes | yes |
| Withdraw or restore an entry | no | no | her own | any |
| See email addresses, invite and rename people, and give roles | no | no | no | yes |

## Other rules

### Entries
- An entry converts between two different kinds, and says how it was done, so that it can be repeated.
- It gives a feature as kept or lost, and one that only partly survives as lost, with a remark. Any
  other is untested, including one that's added to the catalogue later.
- Whoever edits an entry is one of its authors for good, so it takes a third tester to confirm it. A
  unit with only two testers should object to each other's entries rather than edit them. Saving an
  entry without changing it isn't an edit.
- A tester who can't reproduce someone else's entry objects, with a reason. That takes it out of
  chains, even if it was confirmed, until any tester who isn't one of its authors confirms it.
- A withdrawn entry can't be edited or confirmed. Once restored, it needs a new confirmation.
- A confirmation stands if the tester who gave it later leaves or changes role.

### Losses and disputes
- A loss *counts* from when its entry is confirmed, for the starting kind, program and target that were
  confirmed, until the entry is withdrawn, or is confirmed again without that loss for that conversion.
  Edits and objections make no difference, and the entry's screen says so. Meanwhile the entry uses the
  terms that the loss names, even if an edit has dropped them.
- What a counted loss means for another entry of that conversion, whatever its method, depends on what
  that entry says of the feature:

| | It keeps the feature, which is then *disputed* | It leaves the feature untested |
|-|-|-|
| The entry | stays confirmed and serves for its other features, but doesn't keep this one for chains, their order, plans or the finder's hints | has the same fates, doubts and place among chains |
| A chain | warns of it, and marks the step, unless an earlier step has lost the feature. It ends as unknown, or as lost if one of the chain's own entries loses it | warns that another test of that step lost it, links to that test, and lists it at the step as lost in another test. A run records the warning that applied when it started |
| A tester's queue | lists it if the entry is confirmed, without adding to its count | doesn't list it |

- If there would be a chain but for disputes, the dead end says so, and lists those of the features
  that she asked for on one shortest such chain. There and in the queue, a dispute links to the confirmed
  entries that keep the feature, and to those whose loss of it counts.

### The catalogue
- Names are unique within kinds, programs or features, whatever their capitals, spacing, dashes,
  ligatures or invisible characters.
- Renaming a term that no entry uses, or changing what such a program runs on or such a feature's
  description, replaces it with a new one, whose name has to be unique too. A half-written entry then
  loses its mark for that feature, and says so, or has to choose that kind or program again. A link
  or a plan that names the old one doesn't follow it.
- A feature's group, a kind's extensions, and the descriptions of kinds and programs are only aids,
  and can always be edited.
- A program can be marked *out of use*, with a reason of up to 200 characters that everyone sees. The
  mark outlasts any edit to the program, even a rename. Marking it or putting it back is refused if a
  colleague has changed the mark since it was shown.

### Chains and plans
- The shortest chain is the one with the fewest conversions, whatever their time or effort.
- A chain is *runnable* if none of its programs is out of use. One that isn't can still be offered,
  saved as a plan and started, and its warning gives the reason.
- Of equally short chains, the runnable ones come first, however many others there are, and then those
  that preserve the most features. The first 500 that are found are compared, along with the first 500
  runnable ones. Up to 500 are counted, and the best five are shown. One that she picks stays on her
  screen while it's among them.
- The finder's chain can't be saved or printed by its buttons while a newer question awaits its answer.
- A plan holds, and shows its chain, for just as long as none of its entries has changed, nothing
  that it must keep is disputed, and no chain is shorter, however many are as short. It holds again
  once a dispute is settled without changing its entries. Only a plan that would hold is saved, and each
  person can keep 200.

### Collections and parts
- Each person can keep 100 collections, each with a title and up to 30 parts. They don't count as
  using a term. Deleting one, after a warning, deletes its parts and runs.
- A *part* has a starting kind, 1 to 1,000,000 files, one to five different targets in order of
  preference, and the features to keep. It can only be saved while all of those are in the catalogue.
- A part with no live run can be edited or removed, and is the first of these that applies: *outdated*
  if it names something that has left the catalogue, *needing nothing* if its kind is one of its
  targets, *ready* if there's a chain to a target, and otherwise *blocked*.
- A ready part shows the finder's chains to the target that takes the fewest steps, runnable or not,
  and her order breaks ties. Its chain names what it loses, even while it's folded.
- A collection totals its files by their parts' states, where a part with a live run is started or
  finished. It lists the programs that its ready parts' first chains need, whichever chain she has
  picked, and marks those that are out of use. It prints each ready part with the chain that's picked,
  and every run, all in full, though they're folded on the screen.
- Collections with a run in doubt are listed first, and otherwise the newest first. The navigation
  counts her runs in doubt.

### Runs
- A *run* starts on one of a ready part's chains. That's refused if the part or those entries have
  changed since she saw them, or if it's no longer a shortest chain to the part's target, however many
  are as short. So it's refused if a target that she prefers has become just as near.
- It records when, the part, and all that the finder would then say of the chain, but neither records
  nor shows what's out of use. Terms keep the names that they had.
- A run can be finished once, with an optional note, and abandoned, finished or not, with a reason.
  Each is dated, and has up to 1,000 characters. A run is *live* until it's abandoned, and can't be
  finished after that. A part has one live run at most. Abandoned runs stay, even if their part goes.
- A collection holds 100 runs, counting abandoned ones, and a further start is refused with a reason.
- A run's step *stands* while its entry is confirmed, with the same starting kind, program and target.
  Today a feature is lost if it was so recorded or a standing step's own entry loses it, preserved
  whenever rule 13 allows, and otherwise unknown. That goes for one that was added since, too.
- A live run is *in doubt* while a step doesn't stand, or a feature that it had to keep isn't preserved
  today. It says which steps and why, and can still be finished. A shorter chain raises no doubt. Any
  run flags a step whose entry has changed since, even if only by being confirmed again.

### People
- Admins can demote or disable each other. One who is disabled or stops being an admin has her
  unaccepted invitations withdrawn, and they don't return with her access. An invitation's sender is
  whoever last sent it.
- An invitation or a rename to a name that another account has or has had, even a disabled one, is
  refused with a reason. Names are compared as in the catalogue. A person may take back her own
  earlier name, and a withdrawn invitation frees its names. Entries, history and runs show today's name.
- An admin who's added at start-up is "Admin", or else the first of "Admin 2", "Admin 3" and so on
  that's free.

### Typing
- Wherever a blank is refused, so is text that has only spaces and invisible characters.
- In the finder and a part's forms, a name that's typed in full, compared as in the catalogue, is taken
  when she presses Enter, leaves the field or saves. It comes first in the list, so it wins over longer
  names unless she picks one. Enter picks whichever is highlighted. Other text stops a part's form, with
  a message at that field, and the finder drops it when she leaves the field.
- The screens are in English. Notes can be in any language.

### Data from older builds
- Of entries that were saved before losses outlasted an edit, just the confirmed ones' losses count.
- Invisible text, look-alike terms, namesakes and a collection's runs beyond 100 all open as they were
  saved. The rest of an entry or a term can be edited without changing its invisible text.
- A namesake who gives up the name can't take it back. A name that was given up before earlier names
  were recorded is free.
