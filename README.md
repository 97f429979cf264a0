# Ways to Open Old Work

A preservation unit's reference of tested file conversions. Testers write down which old program
turns one kind of document into another, and which features survive. A second tester confirms each
entry. A curator says what she has, what she wants and what must be kept, and gets the shortest
confirmed chain, with what else is lost at each step. She can print it, or save it as a plan that
tells her when it stops holding. For a donor's disks she keeps a collection, which finds a chain for
each kind of file, records each run, and tells her when a later test casts doubt on one.
When a machine dies, a tester marks its programs out of use. Chains that need them then carry a
warning, and come after equally short ones that don't. [NOTES.md](NOTES.md) has the rules.

The spreadsheet of entries isn't a full copy. It leaves out their history, what a program runs on and
the catalogue's descriptions, so it's no substitute for a backup.

Three limits are worth knowing:
- A rewritten method raises no lasting doubt about the runs that used the old one. So a tester who finds
  a method faulty should withdraw its entry, and write another.
- Any of an entry's authors, or an admin, can end its losses alone by withdrawing it.
- Everyone should reload after an upgrade, since a tab that's still open may leave out new warnings.

## Starting it

    ADMIN_EMAIL=you@example.com ADMIN_PASSWORD=a-long-password stet run --watch

Sign in at http://127.0.0.1:8081, and press "Add common names". Then invite a tester under People,
since you can't confirm your own entries. The invitation's link is printed in the terminal. The
server also starts with no settings, but then nobody can sign in. Running it this way, and the
tests, need Node 22.15 or later. The tests of printing need Chromium, and the scripts in test/ need Python 3.

    stet prove --thorough             # proves the claims
    stet test --thorough --scripts    # runs the tests, and tries the built server
    stet build && slow/many_runs.sh   # times 100 collections with 3,000 runs
    stet accept                       # records the saved types, after they change

## What's proved
Four words have a narrow meaning here:
- A loss *counts*, for the starting kind, program and target that were confirmed, until its entry is
  withdrawn or is confirmed again without it. Older entries that aren't confirmed have none that count.
- A step's feature is *disputed* if its entry keeps it, and another entry's loss of it counts there.
- A run's step *stands* while its entry is confirmed, with the same starting kind, program and target.
  It stands even if the entry's method has since been rewritten and confirmed.
- A chain is *runnable* if none of its programs is out of use. A shortest chain needn't be.

Of each chain that the finder or a plan sends, from the saved rows to the reply (src/promises.stet):
- It leads from her kind to her target. Every step is the current version of an entry that's
  confirmed by someone who isn't its author. It keeps each feature that she asked for, and none of
  those is disputed.
- No such chain is shorter. If her two kinds differ and all that she names is in the catalogue, the
  finder sends a chain whenever there is one, and otherwise a dead end.
- Every feature in the catalogue is listed once. It's called preserved if every step keeps it beyond
  dispute, lost if some step's own entry loses it, and otherwise unknown.
- A feature's loss is shown at the first step that loses it. Until then, each step says whether the
  feature is kept, untested or disputed there.
- Each step has its entry's kinds, program, machine, method, remarks and confirmer.
- A step's warning names every feature that's disputed there. It also lists just those features that
  its entry leaves untested and whose loss in another entry counts, with those entries.
- So every feature in the catalogue whose loss counts at any step is called lost, or is warned of there.
- A step says that its program is out of use, and why, exactly when it is.
- If any shortest chain is runnable, the finder's first one is, however many others there are.

Of plans (src/plans.stet):
- A plan holds exactly when the very versions that were saved are still a shortest chain. Only then
  is a chain sent, and it has those versions. Her list has all her plans, and nobody else's.
- A plan is saved exactly when it would hold, its title isn't blank and she has fewer than 200. Saving
  or deleting one changes nothing else in the tables.

Of collections (src/collection_promises.stet):
- A part with no live run is judged to be outdated, to need nothing, to be ready or to be blocked, just
  as NOTES.md says. That decides whether it's offered chains. The label beside its heading, which also
  decides whether she can press "Start a run", is only tested.
- A ready part's chains are shortest ones to its nearest target, with her order breaking ties. All
  that's said above of a chain's steps and features holds for them. The first is runnable if any
  shortest chain to that target is.
- A run starts exactly when its part is as she saw it, has no live run and is ready, its collection
  has fewer than 100 runs, and the very versions that she saw are a shortest chain to that target. Its
  record has the time, the part, and that chain as above. No run is sent with a program's mark.
- A run is sent with its recorded start, part, steps and features, and its confirmers' names of today.
- A run's feature is preserved today if it was recorded as preserved, and every step still stands and
  keeps it beyond dispute. It's lost if it was recorded as lost or a standing step loses it, and is
  otherwise unknown. One that's listed as added since is lost exactly when a standing step loses it.
- A live run is in doubt over just those steps that don't stand, or that no longer keep a required
  feature beyond dispute. An abandoned run never is. The navigation counts just her runs in doubt.
- A run's step is flagged exactly when its entry has changed since, even by being confirmed again.

Of privacy (src/privacy.stet):
- Another person's plans and collections make no difference to what she's told, or to what's saved for
  her. That covers the reference, the queue, the spreadsheet, her plans, the screen of a run, her count
  in doubt and any change to her collections. For her list of collections and the screen of one, it's
  only tested.

Of marking a program out of use, and putting it back (src/catalogue.stet):
- It's accepted exactly when a tester or admin names a program, its mark is as she saw it, and any
  reason isn't blank.
- It sets that program's mark, and changes nothing else in the tables. The same plans hold as before,
  and the same runs are in doubt.

Of writing and deciding (src/writing.stet, src/reviews.stet):
- A confirmation is accepted exactly when it comes from a tester or admin who isn't an author, and
  names the current version of an entry that's waiting or objected to. That entry is then confirmed
  in her name, with the same notes, and no other entry changes.
- Objecting, withdrawing and restoring also need the current version, are open to just the people that
  NOTES.md names, and leave the entry's notes and every other entry as they were.
- A tester's entry is accepted if it names a program and two different kinds from the catalogue,
  gives no feature two results, and has no new method that's blank. An edit also needs an entry that
  isn't withdrawn, and a form that isn't out of date. The entry then says what was entered, apart from
  any feature that's no longer in the catalogue. An edit that changes nothing leaves it as it was.
- Editing an entry or objecting to it ends no dispute of any other entry.

Of every call that changes the data, including any that's added later (src/state.stet). The server
also checks these each time:
- Whoever writes or edits an entry is one of its authors for good, and nobody else is. An entry is
  only confirmed by the account that's named as confirming it, which is never one of its authors.
- An entry that has just been written or edited isn't confirmed. One that's withdrawn can only be
  restored, and then awaits confirmation.
- Only confirming or withdrawing an entry changes which of its losses count. A new or restored one
  has none that do.
- Only testers and admins change entries and the catalogue, and only an author or an admin
  withdraws or restores an entry.
- An entry only names kinds, programs and features that are in the catalogue. While it or one of its
  counted losses names one, that isn't renamed or removed, a program keeps what it runs on, and a
  feature keeps its description. An unused one that's changed in those ways counts as new, so an older
  draft or link doesn't follow it.
- No entry is deleted. Each change to one has a line of history, in the name of whoever made it, that
  says when, and which kind of change it was. No other line is added, changed or removed.
- Only its owner saves, changes or deletes a plan, and only an admin changes a person's name or sets
  someone else's.
- Only its owner changes a collection, a part or a run. What a run recorded never changes, and is only
  removed with its collection. A run is finished once at most, and doesn't change once it's abandoned.
  A part with a live run isn't edited, and is only removed with its collection.
- Nobody is given a name that another account has, or that's on record as its earlier name. A name
  that's replaced goes on that record, and stays for as long as the account has a name. Which
  spellings count as one name is only tested.

Of the page (site/src/app.stet), just that it waits to be redrawn before it asks the browser to print.

### Where the proofs stop
- They take the libraries' word for who is signed in, for sending a reply, and for keeping rows and
  saving an accepted change. They end at the reply, so they say nothing of what the page shows.
- They're about calls that return, and don't rule out a panic or a timeout, which saves nothing.
- The rules for every call are about this build's changes, and not about rows that were already there.
- The proof that plans and collections are private covers just the exports that src/privacy.stet
  lists, which leaves out those for signing in and managing people. It says nothing of timing, of the
  server's memory, or of how new ids are made. For all code, the compiler checks that only
  `access.own` looks inside a plan, a collection, a part, or a run's record, note or reason.

## What's only checked as it runs
That a new name is unique in its category, that a new term doesn't take an id that an entry uses, and
that a question names each feature once. Also that a person's name is only removed along with her
account, and that the recorded sender of each unaccepted invitation is an active admin. Also that a
part has one live run at most, and that a deleted collection leaves no part or run behind.

## What's only tested
- Everything on the page, including that it sends the version that the tester was shown, that a part is
  saved with just what its form shows, and that a chain's warnings and losses are drawn.
- That a printout has each chain in full, and fits A4 with up to 20 steps to a chain. test/printing.py
  presses the Print button in Chromium.
- Which characters count as invisible, and that text with nothing else is refused wherever a blank is.
- The number of equally short chains and the rest of their order, including that every runnable one
  is ahead of the others. Also the finder's hints, and the disagreements at a dead end and in the
  queue. src/model.tests compares those with a plain model.
- A step's authors and date, and the names in a plan's heading.
- The limits on collections and parts, that a collection shows all its parts and abandoned runs, its
  totals, its programs and their marks, and the order and counts in the list.
- The names in a part's heading, a run's authors, note, reason and their dates, the reason that a doubt
  gives, and which features were added since. src/model.tests compares parts, runs and which steps
  are in doubt with a plain model.
- That a step's warning of a dispute is only given with good reason, and also if it lost what another test kept.
- The queue, the list and the screen of entries, how the history words an edit, and the spreadsheet.
- That a fair change to the catalogue is accepted, and which names count as the same.
- That the catalogue shows a program's mark, that the mark outlasts an edit or a rename, and that a
  run reads just the same after its program is marked.
- Accounts, that a visitor can read nothing, that only an admin manages people or sees an email
  address, and that the routes for accounts give away no plan.
- That an invitation's sender is recorded, that its link ends with her access, and that a free name is
  accepted. src/roster.tests compares those with a plain model.
- Calls that race each other, restarts and power cuts.

The app knows accounts and not people, so someone with two accounts could confirm her own entry.
Only an admin can add one, and she's trusted not to add one for herself. Admins can demote or disable
each other. An invitation from before senders were recorded doesn't end with its sender's access, so
after upgrading, withdraw or resend any that People lists as Invited.

## The code
src/ is the server. Start at entry.stet and state.stet for what's saved, access.stet for who may do
what, disputes.stet and advice.stet for how chains are chosen, and promises.stet for what a curator
can count on. Collections start at collection.stet, and doubts.stet compares a run with today's
entries. site/src/ is the page, which starts in app.stet. proofs/ keeps the proofs that took a long
search.

The page uses Stet's look, data table, diff view, sortable list, comboboxes, dialogs, tabs, menus,
toasts and tooltips. It leaves out these parts:
- The data table, for the "What survives" drawing. Its lines run across cells and its rows have a
  fixed order, so sorting them or turning them into cards would break it.
- The data table, for the list of collections too. Its order is fixed, with those in doubt first.
- The tree view, for where a kind can lead. Kinds can be reached in several ways, so they aren't a tree.
- Zoomable, panes and shortcuts. A chain wraps to fit, no screen is split, and there are few commands.

## Putting it online
Stet's pages are experimental, and `stet doc KNOWN.pages` lists their known bugs.

For a hosting service, run `stet release --verify --target x86_64-linux-gnu` and then `stet deploy docker`, which adds a Dockerfile and out/backup. Ship everything in out/, and give it these settings. `stet doc DEPLOY BACKUPS` has the rest.
- HOST=0.0.0.0 serves other machines, and PORT is 8080 by default. HOSTS lists the names that people call it by, separated by commas, such as notes.example.com or a router's nas.lan or nas.fritz.box. The server refuses any other, apart from an address or a local name such as localhost.
- STET_BEHIND_PROXY=https says that a proxy in front of it handles TLS. With no proxy, as on a local network, set it to `none`. Passwords and cookies then travel unencrypted.
- DATA is the folder that it saves in, which has to be on a disk that lasts. After the first start, set DATA_THERE=1, so that it won't start empty if that disk is missing. Back it up with `out/backup --from FOLDER --to NEW_FOLDER`, and never with cp.
- ADMIN_EMAIL and ADMIN_PASSWORD add an admin. Use an address that's yours, since its mail can reset the password. If no admin can sign in, a new address adds another.
- SMTP is the mail relay's HOST:PORT, and SMTP_LOGIN is user:password@HOST if it needs a login. MAIL_FROM is the sender's address, and SITE_URL is where a mail's links lead.
