# Ways to Open Old Work

This is a preservation unit's reference of tested file conversions. A tester writes an entry that says
which old program turned one kind of document into another, and which features survived. A second
tester repeats the test and confirms the entry. A curator then says what she has, what she wants and
what must be kept. She gets the shortest chain of confirmed conversions, with what else is lost at
each step. The app works entirely from the testers' notes, and never converts a file itself.

She can print a chain, or save it as a plan that tells her when it stops holding. For a donor's disks
she can keep a collection, which finds a chain for each kind of file, records each run, and tells her
when a later test casts doubt on one. [NOTES.md](NOTES.md) has the rules.

## Finding your first chain
You need Stet, and Node 22.15 or later. Start an empty server, with an account for yourself:

    ADMIN_EMAIL=you@example.com ADMIN_PASSWORD=a-long-password stet run

1. Open http://127.0.0.1:8080, and sign in with that address and password. Press **Add common names**,
   which fills the catalogue with well-known kinds of document, programs and features.
2. Nobody can confirm her own entry, so you need a second tester. Go to **People**, and press
   **Invite someone**. Enter `Bo` and `bo@example.com`, choose the role **Tester**, and press **Invite**.
   The server prints Bo's invitation in the terminal, since it has no mail settings yet.
3. Go to **Entries**, press **Write an entry**, fill in the first column of this table, and press
   **Save entry**. Then do the same with the second. These results are made up.

   | | First entry | Second entry |
   |-|-|-|
   | Starting kind | WordPerfect 5.1 document | Rich Text Format |
   | Program | Word 97 | LibreOffice 7.6 |
   | Resulting kind | Rich Text Format | OpenDocument text |
   | How you did it | Open it, and save it as RTF. | Open it, and save it as ODT. |
   | Footnotes | Kept | Kept |
   | Tables | Kept | Lost |

4. Open the invitation's link in a private window, so that you stay signed in. Type a password, and
   press **Set password** and then **Sign in with it**. Sign in as `bo@example.com`.
5. As Bo, go to **To confirm**, and open one of the entries. Press **Confirm**, and then
   **I got the same results**. Do the same for the other.
6. In either window, go to **Find**. Choose WordPerfect 5.1 document under **I have**, OpenDocument
   text under **I want**, and Footnotes under **It must keep**.

The answer is "A chain of 2 steps that keeps Footnotes", first with Word 97 and then with LibreOffice
7.6. Each step says how to do it and who vouches for it, and "What survives" shows what the chain loses:

| Feature | 1. Word 97 | 2. LibreOffice 7.6 | At the end |
|-|-|-|-|
| Footnotes | Kept | Kept | Preserved |
| Tables | Kept | Lost here | Lost |

The other features are listed as unknown, since nobody tested them. If you add Tables to
**It must keep**, the app says "No confirmed chain does that", and offers to do without them.

This example is saved in the folder `data`. Entries are never deleted, so remove that folder before you
start on real work.

## Limits
- A rewritten method raises no lasting doubt about the runs that used the old one. So a tester who finds
  a method faulty should withdraw its entry, and write another.
- Any of an entry's authors, or an admin, can end its losses alone by withdrawing it.
- The app knows accounts and not people, so someone with two accounts could confirm her own entry.
  Accounts are by invitation, and an admin is trusted not to give herself a second one.
- The spreadsheet of entries leaves out their history, what a program runs on and the catalogue's
  descriptions, so it's no substitute for a backup.

## What's proved
These files have the claims in full. They're proved for every call that returns, from the saved rows to
the server's reply. NOTES.md says when a loss *counts*, a feature is *disputed* and a step *stands*.
- **Chains** (src/promises.stet). In a chain that's offered, every step is confirmed by someone who
  isn't its author, and keeps what was asked for. No such chain is shorter. A feature that's lost,
  untested or disputed at any step is never called preserved. The chain names every feature whose loss
  counts at any step, and every program of its that's out of use. If a question has two different kinds,
  and names only what's in the catalogue, the finder gives a chain whenever there is one.
- **Plans** (src/plans.stet). A plan holds exactly when the versions that were saved are still a
  shortest chain, and only then is its chain sent.
- **Collections** (src/collection_promises.stet). A ready part's chains are shortest ones to its nearest
  target. A live run is in doubt over just those steps that no longer stand, or that no longer keep a
  required feature beyond dispute.
- **Entries and programs** (src/writing.stet, src/reviews.stet and src/catalogue.stet). A confirmation
  is accepted only from a tester or admin who isn't an author, and only for the current version. An edit
  or an objection ends no other entry's dispute. Marking a program out of use upsets no plan or run.
- **Every change to the data** (the rules in src/rules/ that say `keeps_rule`). An entry that has just
  been edited isn't confirmed, no entry is deleted, history isn't rewritten, and what a run recorded
  never changes. The server also checks these each time.
- **Privacy** (src/privacy.stet). In the calls that are listed there, another person's plans and
  collections make no difference to what someone is told, or to what's saved for her.

The proofs take the libraries' word for who is signed in, for keeping rows and for sending replies. They
don't rule out a panic or a timeout, which saves nothing. They say nothing of timing, of the server's
memory or of how ids are made, and the rules for every change don't cover rows that were already there.

## What's only checked or tested
Five rules in src/rules/ say `guard_rule`, and are only checked on each change. One is that a new
term's name is unique. That a part has one live run at most, and that a question names each feature
once, are also only checked as the server runs.

All the rest is only tested, mostly in the .tests file beside its code:
- The page and its printouts are tested. The one thing that's proved of the page is that it waits to be
  redrawn before it asks the browser to print.
- The count and most of the order of equally short chains, the hints at a dead end, and the queue's
  disputes are compared with a plain model in src/model.tests.
- Signing in and managing people are tested, and src/roster.tests compares them with a plain model.
- src/access.tests checks that a visitor can read nothing, and that nobody learns of another's
  collections from her own list of them, or from the screen of one.
- Other tests cover the screens of entries, the spreadsheet, a collection's totals and limits, which
  names count as the same, and which text counts as blank.
- Calls that race each other, restarts, power cuts and data from older builds are tested too.

## Working on it
The server is in src/, and the page is in site/src/. [AGENTS.md](AGENTS.md) says where to start. The
tests of printing need Chromium, and the scripts in test/ need Python 3.

    stet prove --thorough             # proves the claims
    stet test --thorough --scripts    # runs the tests, and tries the built server
    stet build && slow/many_runs.sh   # times 100 collections with 3,000 runs
    stet accept                       # records the saved types, after they change

`stet run --watch` keeps the page up to date as you edit it, at http://127.0.0.1:8081. A mailed link
still says 8080, where the page is then blank, so change that to 8081.

The page uses Stet's look, data table, diff view, sortable list, comboboxes, dialogs, tabs, menus,
toasts and tooltips. "What survives" and the list of collections aren't data tables, since their order
is fixed, and the first has lines that run across its cells. Where a kind can lead isn't a tree view,
since a kind can be reached in several ways. Zoomable, panes and shortcuts aren't used, as a chain wraps
to fit, no screen is split, and there are few commands.

## Putting it online
Stet's pages are experimental, and `stet doc KNOWN.pages` lists their known bugs.

For a hosting service, run `stet release --verify --target x86_64-linux-gnu` and then `stet deploy docker`, which adds a Dockerfile and out/backup. Ship everything in out/, and give it these settings. `stet doc DEPLOY BACKUPS` has the rest.
- HOST=0.0.0.0 serves other machines, and PORT is 8080 by default. HOSTS lists the names that people call it by, separated by commas, such as notes.example.com or a router's nas.lan or nas.fritz.box. The server refuses any other, apart from an address or a local name such as localhost.
- STET_BEHIND_PROXY=https says that a proxy in front of it handles TLS. With no proxy, as on a local network, set it to `none`. Passwords and cookies then travel unencrypted.
- DATA is the folder that it saves in, which has to be on a disk that lasts. After the first start, set DATA_THERE=1, so that it won't start empty if that disk is missing. Back it up with `out/backup --from FOLDER --to NEW_FOLDER`, and never with cp.
- ADMIN_EMAIL and ADMIN_PASSWORD add an admin. Use an address that's yours, since its mail can reset the password. If no admin can sign in, a new address adds another.
- SMTP is the mail relay's HOST:PORT, and SMTP_LOGIN is user:password@HOST if it needs a login. MAIL_FROM is the sender's address, and SITE_URL is where a mail's links lead.

### Upgrading
Take a backup first. An older build may refuse data that a newer one has upgraded, and the backup is
then your only way back.

Ask everyone to reload afterwards, since a tab that's still open may leave out new warnings. An
invitation from before senders were recorded doesn't end with its sender's access, so if you upgrade
from such a build, withdraw or resend any that People lists as Invited.
