# Notes

## Open questions about the spec
None.

## Rules that must always hold
Who may do what:
- Only people whom an admin has invited can sign in, and a visitor sees nothing of the lab.
- Everyone who is signed in sees every board, modification, build and log entry.
- Only hardware engineers can add a board or change its record.
- Only hardware engineers can define or edit a modification, or its relations.
- Only firmware engineers can register, edit or archive a build.
- Only admins can say who is a hardware or a firmware engineer, and only they see email addresses.

Which board runs what:
- A board suits a build exactly when it has every modification that the build requires, and none that it forbids.
- Wording never affects which boards suit a build.
- The steps shown can be done in their order, leaving the board sound after each and suitable after the last. None can be left out, and none undoes anything permanent.
- "Can't" is shown exactly when no such work exists.
- The bench sheet, the overview, a build's screen and a board's screen give the same answer, and no board in service is left out.
- No build both requires and forbids the same modification.
- Boards and builds only name modifications that have been defined.

Relations:
- Every board in service is *sound*: it has everything that its modifications are built on, and no two that clash.
- "Built on" never goes round in a circle, and every modification is one that some sound board could have.
- A clash is mutual.
- A checklist warns of an unsound board exactly when that work would leave it unsound.
- No build is saved with needs that no sound board could meet.
- A permanent modification is never undone. It only leaves a board's record by being struck off, with a note.
- Setting a relation or making a modification permanent loses no instructions, and changes no log entry.

The record:
- A change to a board is refused if the board has been altered since the screen was loaded, even if it has been put back as it was.
- Nothing begun before someone else's change to a board is saved until that change has been read, however often its form is left and opened again.
- Nobody can apply a modification that a board already has, or undo one that it doesn't have.
- Every change to a board is in its log, with who made it and when, and the log accounts for every modification on it.
- The log is never rewritten. A mistake is corrected by recording the opposite, or by striking off what's permanent, with a note.
- No edit loses a wording, or changes which wording a logged step shows.
- Work is never logged under a wording that its checklist hadn't shown.
- When a modification is applied to several boards at once, either every ticked board gets its entry or none does, and no other board changes.
- No board, modification or build is ever deleted.

## Other rules that a user would notice
- Someone can be a hardware engineer, a firmware engineer, both or neither. Being an admin makes them neither, but an admin can make themselves either.
- Inviting someone again, before they've accepted, replaces their name and what they do.
- Modifications are numbered M1, M2 and so on, in the order that they're defined.
- Bench work lists what to undo before what to apply. A modification is undone before what it's built on, and applied after it. Of the steps that could come next, the lowest number goes first.
- A step that the build doesn't itself ask for gives one reason. A step that applies a permanent modification warns of that, in print too.
- "Can't" comes last in a list. Its sheet plans no steps, and names the permanent modifications or the relation in the way.
- A definition or an edit is refused if it would make a circle, leave a modification that no sound board could have, or make boards in service unsound, which it names. Retired boards and builds never block it.
- Work that would leave a board unsound is refused whole, and so is the return of an unsound board. Both name the modifications.
- Record work and a bench sheet warn, by the modifications' numbers, whenever the ticked steps together would leave the board unsound. Each ticked step that's involved says so too, above its instructions. Every checklist's warning follows other people's changes, and stops no tick.
- If a later relation leaves a build with needs that no sound board could meet, its screen says why. It can be archived or unarchived, but an edit has to correct those needs.
- A clash can be added or removed on either modification's form. Only that one is then shown as edited. If two people edit a modification at once, their relations are merged one at a time.
- Enter under "Built on" or "Clashes with" picks a match, and never saves the form. With no match, the text stays.
- A permanent modification needs no undo instructions or minutes. Those that it has are kept, even if they're left blank on its form, and aren't shown on its screen while it's permanent.
- Strike off is offered only on the Record work screen, in place of Undo for a permanent modification. It takes no time, and its note has to have something that can be seen. One that's ticked is refused once its modification isn't permanent.
- The relations that count are those at the moment of saving. A tick survives a change to them, and keeps its verb.
- A modification's *wording* is its title and its two sets of instructions, and not its minutes, purpose or relations. Its screen has the earlier ones, newest first, with who wrote each and when. One that's put back is a new wording, and one from before wordings were kept is credited to the modification's last editor, or else its definer.
- A permanent modification's first undo instructions make a new wording, but mark no entry or board. A step of it that's ticked at the time still has to be confirmed.
- No two boards share a name, and no two builds share a name and a version. Case doesn't make a name or a version different, and nor does any character that counts as blank by itself: a space of any kind, an invisible or a control character, or the blank braille pattern. "hub debug" 1.0 and "hub" "debug 1.0" are two builds.
- Any firmware engineer can correct a build's needs. The build shows who edited it last, but not what it said before. Archiving isn't signed.
- A name, a version or a title that has only spaces and invisible characters is refused as a blank one is, and so is such a name for a person. One that was saved earlier stays, and has to be replaced when its record is next edited.
- If two people edit a build at once, their needs are merged one modification at a time. The later is stopped once, and is asked about any that both have changed, by its name and with the other's choice.
- Work with several steps is recorded whole or not at all. A note can be logged with no steps.
- Your own change in another tab counts as somebody else's.
- After someone else's change, a screen that alters a board shows what they did, and is refused until you say that you've read it. Loading the screen again is only enough if it has no ticks or typing to bring back.
- Whatever is entered to alter a board, or for a build, stays on the device, for that screen, until it's saved, canceled or discarded. A reason for retiring comes back as one, even if someone else has retired the board meanwhile.
- If an edit to a board comes back after someone else has changed the same field, you're also asked which to keep.
- If someone else saves just what you've typed for a board while your form is open, that ends your edit. If it was closed, your edit stays, and comes back with the entries that you haven't read.
- A bench sheet gives the author, date and time of the board's latest log entry, on screen and on paper, in the reader's time zone.
- A step that has been ticked on a bench sheet stays there, above the others, even if the build stops needing it. The warning of lost builds covers it too.
- If a ticked step's wording has changed since the checklist was loaded, even before the tick, the checklist shows both. Saving is refused until you untick it or confirm that your work matches the new one. While there are ticks or a note to bring back, a reload or Back confirms nothing.
- A tick is dropped once anyone logs work on its modification, even if they then reverse that.
- Apply to boards lists the boards in service that don't have the modification, in order of name, with none ticked. Each that would be unsound says so, ticked or not, and names the modifications in the way. Each ticked one says which current builds it would stop running. It only applies, and saving with no board ticked is refused, even with a note.
- Each board that's ticked there gets one ordinary entry, and they all have the same note, author and time. A refusal keeps the ticks and the note, and names each board in the way: one that has changed since the checklist was loaded, is retired, has the modification or would be unsound.
- Someone else's work on that modification drops a board's tick, and nothing is saved until their entry has been read. A ticked board that's retired stays listed and ticked, and saving is refused until it's unticked.
- A change to a board that isn't ticked there doesn't hold up the others, but has to be read if that board is then ticked. That includes its being added to the lab. A rewording has to be confirmed once, for all the boards.
- A retired board is left out of every answer, and has to be returned to service before anything else about it can change.
- An archived build is left off the overview and the boards' screens, but its own screen still says which boards suit it.
- At 360 pixels or wider, the overview's Build column takes at most half of the table's visible width. A long name or version wraps, and so does a long name of a board.
- Boards that need work are listed quickest first, by the minutes that were estimated for each modification.
- Saving a board's details as they already are changes nothing, so it isn't logged or refused.
- Only an admin can rename someone, and the log then shows the new name.
- Wherever a log entry appears, a step has the title that stood when it was logged. If the wording has changed since, the step says so, and leads to the wording of that time. A board's screen marks each modification that was last applied under an earlier wording.
