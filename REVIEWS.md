# Reviews

## 2027-01-09, at 710350a
I read all of the server and the page, and tried the built program over HTTP and in Chromium 156. That
covered a stranger, a repeated call, eight starts at once, a kill and a restart, and invitations whose
sender is disabled. It also covered two people editing one entry, two tabs editing one part, changes
behind an open dialog, drafts after a reload, odd names and numbers, the spreadsheet, and printing to
PDF. The largest case had 800 entries, 100 features, 200 plans, and a collection of 30 parts and 100
runs. No query took over 2 s. I didn't try data from earlier builds, or another browser.

Below, the entries are those of the ticket "Say when a program is out of use". E1 converts A to B with
P, and E2 converts B to C with Q. Both keep Footnotes and Tables. E3 converts B to C with R, keeps
Footnotes and loses Tables. Ann wrote them, and Bo confirmed them.

### Bug: a collection's Print button leaves out what's lost, and every step's instructions
- **Input.** Q is marked out of use. Cy's collection has a run of 40 files from A to C keeping Footnotes,
  by E1 and E3, and a ready part of 7 files from A to C keeping Tables. She opens the collection, unfolds
  nothing, and presses its Print button once.
- **Right answer.** Both chains are printed in full, and the run says that Tables is lost at step 2.
  SPEC.md has the app list what else is lost at each step, and NOTES.md says that a collection "prints
  each ready part with the chain that's picked, and every run". src/report.tests expects them "in full,
  though they're folded on screen".
- **What it did.** It printed one page, on which each chain has just its route and its warnings. There's
  no "What survives" and no "Step by step", so no losses, methods or testers. The paper doesn't say that
  the run lost Tables, or that anything has been left out.
- **When.** A second press prints all three pages. It's back to one page after a reload, and a run that
  she starts after printing is cut short on its first printout too. Chains that she has unfolded print
  in full.
- **To see it,** press the button in an ordinary Chromium window, and save as PDF. With no screen, start
  Chromium with `--ozone-platform=headless --kiosk-printing`, and "Save as PDF" as its last destination.
  DevTools' `Page.printToPDF` and a test's `set_printing` both give the whole collection.

### For the owner to decide
Each of these follows NOTES.md, and I saw each happen. The likeliest to hurt comes first.

1. **A run is still called sound after its method is found to be wrong.** Cy starts a run by E1 and E2
   keeping Footnotes. Ann changes E2's method to "Tick Keep notes first. Without it footnotes are lost",
   and Bo confirms that. The run used the old method, but says that Footnotes is preserved today, and
   her count in doubt is 0. The only sign is "its entry has changed since", on that run, which any fresh
   confirmation also brings. Should a changed method put a run in doubt?
2. **One tester can make a dispute vanish.** A second confirmed test of A to B with P loses Footnotes, so
   the finder refuses E1 for Footnotes, and Cy's run is in doubt. Someone then corrects the punctuation
   of that test's method. At once the finder says that E1 preserves Footnotes, with no warning, and the
   run is out of doubt, though nobody has taken the loss back. The same happens if Ann, who wrote E1,
   objects to the test that contradicts hers. Should a loss that was once confirmed count until a second
   tester agrees that it's wrong?
3. **A curator is sent to a dead machine though a longer chain works.** S converts A to C in one step,
   keeping Footnotes, and is out of use. The finder gives only S, with its warning, and says nothing of E1
   and E2. This is the open question in NOTES.md.
4. **Beyond 500 chains, she may be advised to lose a feature for nothing.** Five programs, V to Z, each
   convert K1 to K2 and so on to K5, which makes 625 chains. Z's entries were written last, and only they
   keep Tables. With no feature required, the finder recommends V at every step, and loses Tables, though
   Z at every step keeps it. The page does say that 500 were compared.
5. **A run can call a feature both unknown and lost.** Nobody has tested Charts when Cy starts a run by
   E2. A tester then adds a description to Charts, which replaces it with a new feature, and E2 is edited
   to lose Charts and confirmed. The run's table says that Charts is unknown today, and the line below it
   says "Lost today, though the run has no record of them: Charts."
6. **Some names that look alike are accepted.** The catalogue takes "Word97" beside "Word 97", though
   NOTES.md says "whatever their … spacing". src/term.tests has that on purpose. Entries that are split
   between two such kinds wouldn't join up. An admin can also invite "Аnn", with a Cyrillic А, beside "Ann".
