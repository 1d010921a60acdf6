# Reviews

## 2027-01-08, at 33fa5fc

One small bug. I found no lost data, wrong answer, panic or way round a permission.

### Bug: an invisible character gives a second board the same name
- **Input.** With a board named "EVT-1", use Add a board, and paste "EVT-1" followed by U+2800, the blank braille pattern. Or, with "hub" "1.0" registered, register "hub" "1.0" followed by U+2800.
- **The right answer.** "Another board already has that name", or "That version of hub is already registered", as with U+200B. NOTES.md says that "invisible characters don't make a name different", and the app counts this one as invisible, since it refuses U+2800 by itself as a blank name.
- **What it did.** It saved both. In Chromium the overview, the list of boards and Apply to boards each show two boards that read "EVT-1", so work can be logged on the wrong one. The second "hub 1.0" forbids what the first requires. The control characters U+0001 and U+007F get through too, though Chromium draws those as a box.

### For the owner to decide
I saw each of these, and none breaks a written rule.
1. **Apply to boards doesn't warn of a clash until Save.** Define a permanent modification that clashes with M1. Its checklist gives the instructions, and offers a board that has M1, with no warning even when it's ticked. Save is then refused, but by then the trace may have been cut. Should such a board be marked in the list?
2. **Work from a printed sheet can be logged under instructions that came later.** Print a sheet, have someone reword one of its steps, and then open the sheet afresh and tick that step. It's logged under the new wording, and isn't marked. The line about the board's latest entry is the same on paper and on screen, so the paper looks current. Should a sheet print when each step was worded?
3. **Where firmware engineers choose a board, nothing says that its circuit may differ.** Rewrite M1's instructions as another circuit. A build that requires M1 still "runs on" a board with the old one, and its sheet says that it "suits as it is". Only the board's own screen and its log entries are marked. README.md warns of this. Should the build's screen have the mark too?
4. **On Apply to boards, a dropped tick isn't pointed out.** This is the open question in NOTES.md. Tick EVT-2 and EVT-4, while someone else applies and undoes that modification on EVT-2. The notice shows their entries, but doesn't say that your tick has gone. "I've read this" and Save then log only EVT-4.

### What I tried
- **Apply to boards:** about 200 generated sittings, which mixed ticks, notes, reloads, Back and new tabs with someone else's work, retirements and rewordings. Each save logged just the boards that were shown as ticked, and none got past an unread change or an unconfirmed wording.
- **Drafts:** two tabs, Discard, a note that's too long, losing and regaining the hardware role, a board that's retired and returned under its sheet, and leaving or reloading during a save.
- **Two editors:** the same need or clash, changed live or while a draft was put away, and Next version after its source was edited.
- **Relations and accounts:** circles of one and three, a clash with itself, README.md's way round for an unsound retired board, and inviting or withdrawing someone who has joined.
- **The built server, with Chromium:** a stranger, a double click, eight copies of a batch at once (one was saved), the longest title and instructions in emoji, `kill -9` and a restart, and the phone and print layouts. With 13 boards, 60 modifications and 1,000 current builds, the overview's query took 0.4 s, and the four others that I timed took under 50 ms.
- **The proofs:** in a scratch copy, I made four slips at once, and all 185 claims were still proved. They swapped "built on" with "clashes" in `mods.relations_with`, gave the wrong author and time in `labels.byline`, capped the minutes in `Undoing.procedure`, and left every board out in `BatchReading.seen`. README.md now says that those jobs are only tested.

I didn't try a real mail relay, a backup, or data from an earlier release.

## 2027-01-08, at b5981ad

This one looked where the last didn't. It found one way round a rule that must always hold, and two small bugs on the screens. I found no wrong answer about a build, no panic and no way round a permission. I saw everything below on the built server, in Chromium.

### Bug 1: an old edit to a board is saved over changes that were never shown
- **Input.** EVT-2's location is "Bench 1", and A and B are hardware engineers.
  1. A opens its Edit screen, types the location "Shelf", and leaves by the Overview link without saving.
  2. B sets its location to "Shelf" too.
  3. A goes Back to the form, and leaves again. She doesn't press "I've read this".
  4. B sets the location back to "Bench 1", and logs M1 with the note "keep it on the bench".
  5. A opens Edit, where her "Shelf" comes back, and presses Save.
- **The right answer.** B's three entries are shown, and Save is refused until she has read them, which is what happens without step 3. NOTES.md says that "nothing begun before someone else's change to a board is saved until that change has been read", and that loading the screen again "is only enough if it has no ticks or typing to bring back".
- **What it did.** It said "You typed this earlier", showed none of B's entries, and saved at the first press. That put "Shelf" over B's correction. If B chooses "Drawer" in step 4, she's asked which location to keep, but the entries still aren't shown.

### Bug 2: on a phone, one build that's named by its commit hides the overview's boards
- **Input.** Register "hub" with the version 3f2a9c1d4e5b6a7f8091a2b3c4d5e6f708192a3b. The field asks for "a tag or a commit", and takes 40 characters. Open the overview at a width of 360 pixels.
- **The right answer.** Scrolling sideways shows each board's name and its answers, since the overview is to set "every build against every board".
- **What it did.** The pinned Build column left 19 pixels for all the boards, in every build's row. That's too narrow for a board's name, or for one whole answer. At 390 pixels it left 49, which still cut off "EVT-12".

### Bug 3: a space before a board's name puts it out of order
- **Input.** With EVT-2 to EVT-12 and AAA in the lab, add " EVT-99", with the leading space that a paste can bring.
- **The right answer.** It comes last. NOTES.md says that Apply to boards is "in order of name", and that spaces "don't make a name different".
- **What it did.** Apply to boards and the overview both read "EVT-99, AAA, EVT-2, …", and neither shows the space.

### For the owner to decide
1. **A restored backup confuses the drafts on people's devices.** Take a backup, log one entry on a board, tick a step on its Record work screen, and restore the backup. Save then says "Read what changed", with nothing to read. Once someone logs one more entry there, that isn't shown, and the old tick is saved. My backup was a copy of a stopped server's folder. README.md gives a backup as the way back from a release, so should it tell people to discard their drafts afterward?
2. **Ticks can be left on a sheet that nothing links to.** Tick a step, go to another screen, and have the build stop needing it, so that the board suits. The tick is kept, but the overview, the build's screen and the board's no longer link to that sheet, and they and Record work don't mention it. The board may then be modified with nothing in its log. Should unsaved work be listed somewhere?
3. **The searches on Boards and Builds ignore the modifications that their rows show.** "M7" finds nothing on Boards while a row shows M7, and "M2" finds nothing on Builds. On Mods it works.
4. **Enter in a relation's picker saves the form if nothing matches.** Mistype a title under "Clashes with" and press Enter. The modification is defined with no clash, and nothing says so.
5. **Deploying with no mail settings leaves no way to add anyone.** The built server refuses each invitation with "This site can't send email yet". README.md says that with no mail settings the link is printed, which there takes SMTP=log, and it doesn't mention that setting.
6. **An admin isn't told when an invitation bounces.** If the relay refuses the address, People still says "Invited", and only the server's log has the refusal.

### What I tried
- **Upgrades** from the builds at 9716875, 1a4729e and dc38e0b, each with its own data, drafts on the device and a tab left open. The answers and logs were the same afterward, and each kind of draft that the old release kept came back, or was offered with "Continue here". The old tab's edit to a modification was refused as out of date. Each old release still started on the data, before anything had been saved.
- **Mail,** through a small SMTP relay of my own, without TLS: a refused address and one that hangs among good ones, an outage with `kill -9`, a header in an address, and links that were used, withdrawn or for a disabled account.
- **Sessions:** being disabled under an open checklist, someone else signing in on that device, and coming back to the draft. Also a 70-second outage during a save, and ADMIN_EMAIL set to a member's address.
- **Forms and lists:** odd ways to write minutes, Next version through reloads and Back, a colleague's batch on all twelve ticked boards, boards that are added and renamed under an open overview, and a five-page sheet printed from dark mode.
- **Size:** with 150 modifications, nearly all in one chain, 50 builds that need most of them and 3,000 entries on one board, the slowest query that I timed took 0.11 s.

`stet release` passed in a scratch copy. This machine lacks the tools for its `--verify` and for `stet deploy docker`, so I didn't try the Dockerfile or out/backup.
