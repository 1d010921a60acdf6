# Notes

## Rules that must always hold
Who may do what:
- Only people whom an admin has invited can sign in. A visitor sees nothing of the lab, and everyone who is signed in sees all of it.
- Only hardware engineers can add a board, change its record, or define or edit a modification or its relations.
- Only firmware engineers can register, edit or archive a build.
- Only admins can rename someone or say who is an engineer, and only they see email addresses.

Which board runs what:
- A board suits a build exactly when it has every modification that the build requires and none that it forbids, whatever their wording.
- The steps shown can be done in their order, leaving the board sound after each and suitable after the last. None can be left out, and none undoes anything permanent. "Can't" is shown exactly when no such work exists.
- The bench sheet, the overview, a build's screen and a board's screen give the same answer, and no board in service is left out.
- No build is saved that both requires and forbids a modification, or has needs that no sound board could meet.
- Boards and builds only name modifications that have been defined.

Relations:
- Every board in service is sound, and a checklist warns exactly when its work would leave one unsound.
- "Built on" never goes round in a circle, a clash is mutual, and every modification is one that some sound board could have.
- A permanent modification is never undone. It only leaves a board's record by being struck off, with a note.

The record:
- A change to a board is refused if anyone has altered the board since the screen was loaded, even if it has been put back. It stays refused until the person says that they've read what changed, however often its form is left and opened again.
- Work is never logged under a wording that its checklist hadn't shown.
- Nobody can apply a modification that a board already has, or undo one that it doesn't have.
- Work is recorded whole or not at all. On several boards at once, either every ticked board gets its entry or none does, and no other board changes.
- Every change to a board is in its log, with who made it and when, and the log accounts for every modification on it.
- The log is never rewritten. A mistake is corrected by recording the opposite, or by striking off.
- No edit to a modification loses a wording or any instructions, or changes which wording a logged step shows.
- No board, modification or build is ever deleted.

## Other rules that a user would notice
People:
- Someone can be a hardware engineer, a firmware engineer, both or neither, whether or not they're an admin. Any admin can demote or disable another.
- Inviting someone again, before they've accepted, replaces their name and what they do. Withdrawing an invitation ends its link, and frees the address.
- The log shows each person's present name.

Names:
- Spaces of any kind, invisible and control characters and the blank braille pattern count as nothing in a name, a version or a title. One that has nothing else is refused as blank. If it was saved earlier, it stays until its record is next edited.
- No two boards share a name, and no two builds share a name and a version. Neither case nor those characters make one different. "hub debug" 1.0 and "hub" "debug 1.0" are two builds.

Modifications:
- They're numbered M1, M2 and so on, in the order that they're defined.
- A definition or an edit that would make boards in service unsound is refused, and names them. Retired boards and builds never block it.
- A clash can be added or removed on either modification's form. Only that one is then shown as edited.
- Enter under "Built on" or "Clashes with" picks a match, and never saves the form. With no match, the text stays.
- A permanent modification needs no undo instructions or minutes. Any that it has are kept, even if they're left blank on its form, and aren't shown on its screen.
- A modification's screen has its earlier wordings, newest first, with who wrote each and when. Minutes, purpose and relations are no part of one, and one that's put back is new. One from before wordings were kept is credited to the last editor, or else the definer.
- A logged step says if it has been reworded since, and leads to the wording of its time. A board's screen marks each modification that was last applied under an earlier wording. A permanent modification's first undo instructions are a new wording, but mark nothing.

Builds:
- Any firmware engineer can correct a build's needs. The build shows who edited it last, but not what it said before. Archiving isn't signed.
- If a later relation leaves a build with needs that no sound board could meet, its screen says why. It can be archived or unarchived, but an edit has to correct those needs.
- An archived build is left off the overview and the boards' screens, but its own screen still says which boards suit it.
- If two people edit a build's needs or a modification's relations at once, those are merged one at a time. The later is stopped once, and is asked about any need that both have changed, by its name and with the other's choice.

Boards and bench work:
- A retired board is left out of every answer, and takes no change but its return.
- Saving a board's details as they already are changes nothing, so it isn't logged or refused.
- Boards that need work are listed quickest first, by the estimated minutes, with "Can't" last. A "Can't" sheet plans no steps, and names the permanent modifications or the relation in the way.
- Bench work lists what to undo before what to apply. A modification is undone before what it's built on, and applied after it. Of the steps that could come next, the lowest number goes first.
- A step that the build doesn't itself ask for gives one reason, and one that applies a permanent modification warns of that. A sheet gives the author and time of the board's latest entry, in the reader's time zone. All of those are printed too.
- Strike off is offered only on Record work, in place of Undo for a permanent modification. It takes no time, and its note has to have something that can be seen.
- At 360 pixels or wider, the overview's Build column takes at most half of the table's visible width. Long names and versions wrap.

Drafts:
- Whatever is entered to alter a board, or for a build or a modification, stays on the device, for that screen, until it's saved, canceled or discarded. A reason for retiring comes back as one, even if someone else has retired the board meanwhile.
- A screen that alters a board shows the entries that you haven't read, including your own from another tab. Loading it again counts as reading them, and as accepting any new wording, only if it has no ticks or typing to bring back.
- If someone else changes a board's field that you've typed in, you're also asked which to keep. If they save just what you typed, that ends your edit if your form is open. If it's closed, your edit stays.

Checklists:
- A tick is dropped once anyone logs work on its modification on that board, even if they then reverse that. Nothing is saved until that entry has been read.
- Nothing else drops a tick or changes its verb. A step that the build stops needing stays on its sheet, above the others, and the warning of lost builds covers it. One that can no longer be done is refused until it's unticked.
- If a ticked step's wording has changed since the checklist was loaded, even before the tick, the checklist shows both. Saving is refused until you untick it or confirm that your work matches the new one.
- A warning of an unsound board names the modifications, follows other people's changes, and stops no tick. On Record work and a sheet it's about all the ticks together, and each step that's involved says so above its instructions.
- The relations at the moment of saving decide. A refusal of work, or of a board's return, names the modifications in the way.
- Apply to boards lists the boards in service that don't have the modification, by name, with none ticked. Each that would be unsound says so, and each ticked one says which current builds it would stop running. Saving with none ticked is refused, even with a note.
- Each board that's ticked there gets one entry, all with the same note, author and time. A refusal keeps the ticks and the note, and names each board that has changed, is retired, has the modification or would be unsound.
- A change to a board that isn't ticked there, including its being added, only has to be read if that board is then ticked. A rewording is confirmed once, for all the boards.
