# Reviews

## 2027-01-08, at 33fa5fc

One small bug. I found no lost data, wrong answer, panic or way round a permission.

### Bug: an invisible character gives a second board the same name
- **Input.** With a board named "EVT-1", use Add a board, and paste "EVT-1" followed by U+2800, the blank braille pattern. Or, with "hub" "1.0" registered, register "hub" "1.0" followed by U+2800.
- **The right answer.** "Another board already has that name", or "That version of hub is already registered", as with U+200B. NOTES.md says that "invisible characters don't make a name different", and the app counts this one as invisible, since it refuses U+2800 by itself as a blank name.
- **What it did.** It saved both. In Chromium the overview, the list of boards and Apply to boards each show two boards that read "EVT-1", so work can be logged on the wrong one. The second "hub 1.0" forbids what the first requires. The control characters U+0001 and U+007F get through too, though Chromium draws those as a box.

### For the owner to decide
I saw each of these, and none breaks a written rule.
1. **Apply to boards doesn't warn of a clash until Save.** Define a permanent modification that clashes with M1. Its checklist gives the instructions, and offers a board that has M1, with no warning even when it's ticked. Save is then refused, but by then the trace may have been cut. Should such a board be marked in the list?
2. **Work from a printed sheet can be logged under instructions that came later.** Print a sheet, have someone reword one of its steps, and then open the sheet afresh and tick that step. It's logged under the new wording, and isn't marked. The line about the board's latest entry is the same on paper and on screen, so the paper looks current. Should a sheet print when each step was worded?
3. **Where firmware engineers choose a board, nothing says that its circuit may differ.** Rewrite M1's instructions as another circuit. A build that requires M1 still "runs on" a board with the old one, and its sheet says that it "suits as it is". Only the board's own screen and its log entries are marked. README.md warns of this. Should the build's screen have the mark too?
4. **On Apply to boards, a dropped tick isn't pointed out.** This is the open question in NOTES.md. Tick EVT-2 and EVT-4, while someone else applies and undoes that modification on EVT-2. The notice shows their entries, but doesn't say that your tick has gone. "I've read this" and Save then log only EVT-4.

### What I tried
- **Apply to boards:** about 200 generated sittings, which mixed ticks, notes, reloads, Back and new tabs with someone else's work, retirements and rewordings. Each save logged just the boards that were shown as ticked, and none got past an unread change or an unconfirmed wording.
- **Drafts:** two tabs, Discard, a note that's too long, losing and regaining the hardware role, a board that's retired and returned under its sheet, and leaving or reloading during a save.
- **Two editors:** the same need or clash, changed live or while a draft was put away, and Next version after its source was edited.
- **Relations and accounts:** circles of one and three, a clash with itself, README.md's way round for an unsound retired board, and inviting or withdrawing someone who has joined.
- **The built server, with Chromium:** a stranger, a double click, eight copies of a batch at once (one was saved), the longest title and instructions in emoji, `kill -9` and a restart, and the phone and print layouts. With 13 boards, 60 modifications and 1,000 current builds, the overview's query took 0.4 s, and the four others that I timed took under 50 ms.
- **The proofs:** in a scratch copy, I made four slips at once, and all 185 claims were still proved. They swapped "built on" with "clashes" in `mods.relations_with`, gave the wrong author and time in `labels.byline`, capped the minutes in `Undoing.procedure`, and left every board out in `BatchReading.seen`. README.md now says that those jobs are only tested.

I didn't try a real mail relay, a backup, or data from an earlier release.
