# Notes

## Open questions about the spec
- **Who wrote a wording that was saved before wordings were kept?** The record doesn't say what an edit changed. So we credit whoever last edited the modification, or else whoever defined it. The alternative is always to credit the definer, who may never have seen those words.
- **Is a wording that has been put back the same wording?** We say no, as for a board that has been put back. So after a mistaken edit and its reversal, older steps are still marked as reworded. The alternative is to compare the words.

## Rules that must always hold
Who may do what:
- Only people whom an admin has invited can sign in, and a visitor sees nothing of the lab.
- Everyone who is signed in sees every board, modification, build and log entry.
- Only hardware engineers can add a board or change its record.
- Only hardware engineers can define or edit a modification.
- Only firmware engineers can register, edit or archive a build.
- Only admins can say who is a hardware or a firmware engineer, and only they see email addresses.

Which board runs what:
- A board suits a build exactly when it has every modification that the build requires, and none that it forbids.
- Wording never affects which boards suit a build.
- Doing the bench work that's shown makes the board suit the build, and none of that work can be left out.
- The bench sheet, the overview, a build's screen and a board's screen give the same answer, and no board in service is left out.
- No build both requires and forbids the same modification.
- Boards and builds only name modifications that have been defined.

The record:
- A change to a board is refused if the board has been altered since the screen was loaded, even if it has been put back as it was.
- Nothing begun before someone else's change to a board is saved until that change has been read.
- Nobody can apply a modification that a board already has, or undo one that it doesn't have.
- Every change to a board is in its log, with who made it and when, and the log accounts for every modification on it.
- The log is never rewritten. A mistake is corrected by recording the opposite, with a note.
- No edit loses a wording, or changes which wording a logged step shows.
- Work is never logged under a wording that its checklist hadn't shown.
- No board, modification or build is ever deleted.

## Other rules that a user would notice
- Someone can be a hardware engineer, a firmware engineer, both or neither. Being an admin makes them neither, but an admin can make themselves either.
- Inviting someone again, before they've accepted, replaces their name and what they do.
- Modifications are numbered M1, M2 and so on, in the order that they're defined.
- Modifications are independent, and each can be undone. Bench work lists what to undo before what to apply, and any other caution goes in the instructions.
- A modification's *wording* is its title and its two sets of instructions, and not its minutes or purpose. Its screen has the earlier ones, newest first, with who wrote each and when.
- No two boards share a name, and no two builds share a name and a version. Case, spaces of any kind and invisible characters don't make a name different. "hub debug" 1.0 and "hub" "debug 1.0" are two builds.
- Any firmware engineer can correct a build's needs. The build shows who edited it last, but not what it said before. Archiving isn't signed.
- A name, a version or a title that has only spaces and invisible characters is refused as a blank one is, and so is such a name for a person. One that was saved earlier stays, and has to be replaced when its record is next edited.
- If two people edit a build at once, their needs are merged one modification at a time. The later is stopped once, and is asked about any that both have changed, by its name and with the other's choice.
- Work with several steps is recorded whole or not at all. A note can be logged with no steps.
- Your own change in another tab counts as somebody else's.
- After someone else's change, a screen that alters a board shows what they did, and is refused until you say that you've read it. Loading the screen again is only enough if it has no ticks or typing to bring back.
- Whatever is entered to alter a board, or for a build, stays on the device, for that screen, until it's saved, canceled or discarded. A reason for retiring comes back as one, even if someone else has retired the board meanwhile.
- If an edit to a board comes back after someone else has changed the same field, you're also asked which to keep.
- A bench sheet gives the author, date and time of the board's latest log entry, on screen and on paper, in the reader's time zone.
- A step that has been ticked on a bench sheet stays there, above the others, even if the build stops needing it. The warning of lost builds covers it too.
- If a ticked step's wording has changed since the checklist was loaded, even before the tick, the checklist shows both. Saving is refused until you untick it or confirm that your work matches the new one. While there are ticks or a note to bring back, a reload or Back confirms nothing.
- A tick is dropped once anyone logs work on its modification, even if they then reverse that.
- A retired board is left out of every answer, and has to be returned to service before anything else about it can change.
- An archived build is left off the overview and the boards' screens, but its own screen still says which boards suit it.
- Boards that need work are listed quickest first, by the minutes that were estimated for each modification.
- Saving a board's details as they already are changes nothing, so it isn't logged or refused.
- Only an admin can rename someone, and the log then shows the new name.
- Wherever a log entry appears, a step has the title that stood when it was logged. If the wording has changed since, the step says so, and leads to the wording of that time. A board's screen marks each modification that was last applied under an earlier wording.
