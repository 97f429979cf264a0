# Reviews

## 2027-01-09, at 710350a
I read all of the server and the page, and tried the built program over HTTP and in Chromium 156. That
covered a stranger, a repeated call, eight starts at once, a kill and a restart, and invitations whose
sender is disabled. It also covered two people editing one entry, two tabs editing one part, changes
behind an open dialog, drafts after a reload, odd names and numbers, the spreadsheet, and printing to
PDF. The largest case had 800 entries, 100 features, 200 plans, and a collection of 30 parts and 100
runs. No query took over 2 s. I didn't try data from earlier builds, or another browser.

Below, the entries are those of the ticket "Say when a program is out of use". E1 converts A to B with
P, and E2 converts B to C with Q. Both keep Footnotes and Tables. E3 converts B to C with R, keeps
Footnotes and loses Tables. Ann wrote them, and Bo confirmed them.

### Bug: a collection's Print button leaves out what's lost, and every step's instructions
- **Input.** Q is marked out of use. Cy's collection has a run of 40 files from A to C keeping Footnotes,
  by E1 and E3, and a ready part of 7 files from A to C keeping Tables. She opens the collection, unfolds
  nothing, and presses its Print button once.
- **Right answer.** Both chains are printed in full, and the run says that Tables is lost at step 2.
  SPEC.md has the app list what else is lost at each step, and NOTES.md says that a collection "prints
  each ready part with the chain that's picked, and every run". src/report.tests expects them "in full,
  though they're folded on screen".
- **What it did.** It printed one page, on which each chain has just its route and its warnings. There's
  no "What survives" and no "Step by step", so no losses, methods or testers. The paper doesn't say that
  the run lost Tables, or that anything has been left out.
- **When.** A second press prints all three pages. It's back to one page after a reload, and a run that
  she starts after printing is cut short on its first printout too. Chains that she has unfolded print
  in full.
- **To see it,** press the button in an ordinary Chromium window, and save as PDF. With no screen, start
  Chromium with `--ozone-platform=headless --kiosk-printing`, and "Save as PDF" as its last destination.
  DevTools' `Page.printToPDF` and a test's `set_printing` both give the whole collection.

### For the owner to decide
Each of these follows NOTES.md, and I saw each happen. The likeliest to hurt comes first.

1. **A run is still called sound after its method is found to be wrong.** Cy starts a run by E1 and E2
   keeping Footnotes. Ann changes E2's method to "Tick Keep notes first. Without it footnotes are lost",
   and Bo confirms that. The run used the old method, but says that Footnotes is preserved today, and
   her count in doubt is 0. The only sign is "its entry has changed since", on that run, which any fresh
   confirmation also brings. Should a changed method put a run in doubt?
2. **One tester can make a dispute vanish.** A second confirmed test of A to B with P loses Footnotes, so
   the finder refuses E1 for Footnotes, and Cy's run is in doubt. Someone then corrects the punctuation
   of that test's method. At once the finder says that E1 preserves Footnotes, with no warning, and the
   run is out of doubt, though nobody has taken the loss back. The same happens if Ann, who wrote E1,
   objects to the test that contradicts hers. Should a loss that was once confirmed count until a second
   tester agrees that it's wrong?
3. **A curator is sent to a dead machine though a longer chain works.** S converts A to C in one step,
   keeping Footnotes, and is out of use. The finder gives only S, with its warning, and says nothing of E1
   and E2. This is the open question in NOTES.md.
4. **Beyond 500 chains, she may be advised to lose a feature for nothing.** Five programs, V to Z, each
   convert K1 to K2 and so on to K5, which makes 625 chains. Z's entries were written last, and only they
   keep Tables. With no feature required, the finder recommends V at every step, and loses Tables, though
   Z at every step keeps it. The page does say that 500 were compared.
5. **A run can call a feature both unknown and lost.** Nobody has tested Charts when Cy starts a run by
   E2. A tester then adds a description to Charts, which replaces it with a new feature, and E2 is edited
   to lose Charts and confirmed. The run's table says that Charts is unknown today, and the line below it
   says "Lost today, though the run has no record of them: Charts."
6. **Some names that look alike are accepted.** The catalogue takes "Word97" beside "Word 97", though
   NOTES.md says "whatever their … spacing". src/term.tests has that on purpose. Entries that are split
   between two such kinds wouldn't join up. An admin can also invite "Аnn", with a Cyrillic А, beside "Ann".

## 2027-01-09, a second review, at 4a45204
The code is the same as above, so I looked elsewhere, with the built program and Chromium 156.
- **The page:** the pickers with real keys and clicks, double clicks, Back, and signing out or losing a
  session behind a dialog. Also seven ways for two testers' marks to clash, in an open form and in a
  draft, the table's search and filters, the history's diffs, a phone's width, and printing in dark mode.
- **Upgrades:** data, drafts and open tabs from the builds at 4a29bd6, 09f9620 and eecf88a. Nothing was
  lost, and those builds refuse to start once a program has been marked.
- **Running it:** a journal that's cut short or damaged and a second server on the same data, which are
  all refused. Also changing ADMIN_EMAIL, a mail relay that's down or refuses one address, and, in a
  scene, invitations that have expired.

I didn't try the release and backup commands, or another browser. E1 to E3 are as above. S is a confirmed
entry that converts A to C in one step, keeps Tables and loses Footnotes.

### Bug: a required feature that's typed but not picked is dropped, and the chain loses it
- **Input.** Cy adds a part of 40 files from A to C. In "It must keep" she types "Footnotes", in full,
  and presses Tab. The field still reads "Footnotes", and looks just like the filled fields above it. She
  presses Add. Clicking Add with no Tab does the same.
- **Right answer.** Either the part keeps Footnotes, and is ready by E1 and E2, or the form stops and
  tells her to pick from the list. SPEC.md has her choose the features that must be kept, and a form
  shouldn't save something other than what it shows. The entry form's pickers take a name that's typed
  in full, and refuse other text with "Choose one of the options."
- **What it did.** The dialog closed with no message, and the part was saved with no feature. It was
  ready by S, which loses Footnotes, and "Start a run" recorded that chain with no warning. The folded
  card doesn't show the loss. Its only sign is the gray line "No feature is required."
- **In the finder,** the same typing leaves "I have A", "I want C" and "It must keep Footnotes" on the
  screen, above S as the answer. Its table does show Footnotes as lost. "Save as a plan" saves S with no
  required feature, and the plan holds.
- **Other ways to see it.** She types "Voetnoten", which isn't in the catalogue, and presses Enter: the
  part is added at once, with no feature. In "Edit this part" she types a feature, another target or
  another starting kind in full, and clicks Save: the dialog closes as if it had worked, and the part is
  unchanged. Picking the option, by a click or by Enter, does work.

### For the owner to decide
I saw each of these happen. The likeliest to hurt comes first.

1. **A confirmed loss isn't mentioned if the chain's own entry didn't test that feature.** One confirmed
   test of X to Y with P keeps Footnotes, and says nothing of Tables. A second, of the same conversion,
   loses Tables, and says nothing of Footnotes. Keeping Footnotes, the finder says "Unknown, as no step was
   tested for them: Tables" and "No new loss is recorded here", with no warning. A run calls Tables
   unknown today. That follows NOTES.md, but SPEC.md has the app list what else is lost. Should the other
   test's loss be shown?
2. **Enter can pick another term than the one that she typed in full.** With "Nested tables" in the
   catalogue, typing "Tables" in "It must keep" and pressing Enter requires Nested tables. "Text" in "I
   have" gives "OpenDocument text", though there's a kind called Text. She can see what was picked. The
   entry form takes the exact name.
3. **Looking at a step's entry forgets which chain she picked.** She picks Alternative 1 on a part,
   follows "See the entry", and presses Back. The part is on Recommended again, which is what "Start a
   run" would record for good. The finder forgets too.
4. **A tab that's open during the upgrade shows no marks.** With the page from eecf88a still open, Q is
   marked on the new server. The finder asks her to reload, but a plan and a ready part go on offering Q
   with no warning and no such request, even if she opens the plan again. Ask everyone to reload after
   upgrading, or rule 15 of NOTES.md won't hold for them.
5. **A clash between two testers' marks doesn't name the feature.** Ann marks Macros as kept, while Bo
   saves it as lost. Her save is stopped, but only with "Findings: This changed while you were editing",
   and no row is marked or shows his result. "Keep mine" then replaces a loss that she hasn't seen. The
   entry still needs confirming.
