# Ways to Open Old Work

A preservation unit's reference of tested file conversions. Testers write down which old program
turns one kind of document into another, and which features survive. A second tester confirms each
entry. A curator says what she has, what she wants and what must be kept, and gets the shortest
confirmed chain, with what else is lost at each step. She can print it, or save it as a plan that
tells her when it stops holding. [NOTES.md](NOTES.md) has the rules and the open questions.

## Starting it

    ADMIN_EMAIL=you@example.com ADMIN_PASSWORD=a-long-password stet run --watch

Sign in at http://127.0.0.1:8081, and press "Add common names". Then invite a tester under People,
since you can't confirm your own entries. The invitation's link is printed in the terminal. The
server also starts with no settings, but then nobody can sign in. Running it this way, and the
tests, need Node 22.15 or later, and test/large.py needs Python 3.

    stet prove --thorough             # proves the claims
    stet test --thorough --scripts    # runs the tests, and tries the built server
    stet accept                       # records the saved types, after they change

## What's proved
Of what the finder sends (src/finder.stet, src/advice.stet, src/survival.stet):
- Every step of a recommended chain is an entry that's confirmed by someone who isn't its author,
  and that keeps each feature that was asked for.
- A feature is called preserved only if every step was found to keep it.
- The search returns only chains that join the two kinds. None that qualifies is shorter, and if
  there is one, it finds one. That the reply then has those chains, in order, is only tested.

Of every mutation, including any that's added later (src/state.stet):
- Whoever writes or edits an entry is one of its authors for good. An entry is only confirmed by
  the person who's named as confirming it, and she's never one of its authors.
- An entry that has just been written or edited isn't confirmed.
- Only testers and admins change entries and the catalogue, and only an author or an admin
  withdraws or restores an entry.
- No entry is deleted. Each change to one has a line of history in the name of whoever made it, and
  no line is ever changed or removed.

Of the functions that the mutations and queries use: any tester who isn't an author is allowed to
confirm an entry that's waiting or objected to, a decision is refused unless it names the entry's
current version, and a plan can be read only for its owner. The proofs take the store's word for
how it keeps rows.

## What's only tested
- Everything on the page, and the names, methods, remarks and lists of losses that go with a chain.
- The order of equally short chains, the hints at a dead end, the warnings about entries that
  disagree, a plan's status, the queue, what the history says, and the spreadsheet.
- Accounts, and that nobody can tell what's in another's plans or what her email address is.
- That a term keeps its name while an entry uses it, and that only its owner saves or deletes a
  plan. The server also checks these on every change.

The app knows accounts and not people, so someone with two accounts could confirm her own entry.
Only an admin can add one. Admins can demote or disable each other.

## The code
src/ is the server. Start at entry.stet and state.stet for what's saved, access.stet for who may do
what, and advice.stet for how chains are chosen. site/src/ is the page, which starts in app.stet.

The page uses Stet's look, data table, diff view, comboboxes, dialogs, tabs, menus, toasts and
tooltips. It leaves out these parts:
- The data table, for the "What survives" drawing. Its lines run across cells and its rows have a
  fixed order, so sorting them or turning them into cards would break it.
- The tree view, for where a kind can lead. Kinds can be reached in several ways, so they aren't a tree.
- Zoomable, panes and shortcuts. A chain wraps to fit, no screen is split, and there are few commands.

## Putting it online
Stet's pages are experimental, and `stet doc KNOWN.pages` lists their known bugs.

For a hosting service, run `stet release --verify --target x86_64-linux-gnu` and then `stet deploy docker`, which adds a Dockerfile and out/backup. Ship everything in out/, and give it these settings. `stet doc DEPLOY BACKUPS` has the rest.
- HOST=0.0.0.0 serves other machines, and PORT is 8080 by default. HOSTS lists the names that people call it by, separated by commas, such as notes.example.com or a router's nas.lan or nas.fritz.box. The server refuses any other, apart from an address or a local name such as localhost.
- STET_BEHIND_PROXY=https says that a proxy in front of it handles TLS. With no proxy, as on a local network, set it to `none`. Passwords and cookies then travel unencrypted.
- DATA is the folder that it saves in, which has to be on a disk that lasts. After the first start, set DATA_THERE=1, so that it won't start empty if that disk is missing. Back it up with `out/backup --from FOLDER --to NEW_FOLDER`, and never with cp.
- ADMIN_EMAIL and ADMIN_PASSWORD add an admin. Use an address that's yours, since its mail can reset the password. If no admin can sign in, a new address adds another.
- SMTP is the mail relay's HOST:PORT, and SMTP_LOGIN is user:password@HOST if it needs a login. MAIL_FROM is the sender's address, and SITE_URL is where a mail's links lead.
