# Which Board Runs This

A log of hand modifications to prototype circuit boards, which tells firmware engineers which boards can run each build.

Hardware engineers define modifications, and record applying and undoing them. Firmware engineers register builds, with what each requires and forbids. The overview sets every build against every board. Where a board doesn't suit, its *bench sheet* has the steps, their instructions, the time they'll take and the builds that the board would stop running. It can be printed, or ticked off into the board's log. When a fix goes on several boards, **Apply to boards** on the modification's screen logs it on them all at once, with one note. NOTES.md has the rules, and the open questions.

A modification can be *built on* others, *clash* with others, or be *permanent*. A board is *sound* if it has everything that its modifications are built on, and no two that clash, and every board in service is. The bench work is the least that leaves a board suitable and sound, and where no work would do, the screens say "Can't". Every checklist warns, before anything is saved, of work that would leave a board unsound. A permanent modification that was logged by mistake can be struck off.

A relation that's added while a board is retired can leave it unsound. It then can't return to service, and a retired board takes no work. The way round is to lift the relation, return the board, rework it, and put the relation back.

A modification's title and instructions can be corrected. Every wording is kept, and the log shows each step under the wording of its time. **The app can't tell a correction from a different circuit.** A board that had M1 before an edit is marked, but still counts as having M1, and suits the same builds. So if the circuit changes, define a new modification.

## Starting it

    ADMIN_EMAIL=you@example.com ADMIN_PASSWORD=a-long-password stet run

Sign in at http://127.0.0.1:8080. Under People, switch on Hardware or Firmware for yourself, and invite the team. With no mail settings, each invitation's link is printed by the server. It starts with no settings at all, but nobody can sign in until there's an admin. Any admin can demote or disable another.

    stet run --watch                  # serves it on port 8081, and shows each change that you save
    stet prove --thorough             # proves the claims
    stet test --thorough --scripts    # runs the tests, which need Node 22.15 or later, and Chromium

## What's proved
A board is *in service* unless it's retired, and a build is *current* unless it's archived. A board's *revision* counts the entries in its log. A modification's *wording* is its title and instructions. "Where the proofs stop", below, applies to all of these rules.

The bench work, for any sound board, any build and chains of any length (src/answers.stet and src/planning.stet):
- The server finds no work to do exactly when the board has every required modification and no forbidden one.
- The steps that it lists can be done in their order, leave the board sound after each, and make it suit the build. None undoes anything permanent, and none can be left out, since no sound board suits the build without it.
- It only says "Can't" if every sound board that suits the build lacks something permanent that this one has, or there's no such board.
- Each step comes once, with the instructions and minutes for its own modification and verb, and says whether that's permanent. The time is the sum of the steps'.
- Every Undo is before every Apply. A modification is undone before what it's built on and applied after it, and of the steps that could come next, the lowest number goes first.
- A step has a reason exactly when the build doesn't itself ask for it, and the reason is true.

What the server sends to the screens (src/overview.stet, src/matching.stet, src/bench.stet, src/history.stet and src/mods.stet):
- The bench sheet and a build's screen get that same answer, and the overview and a board's screen get its number of steps and its time, or "Can't".
- The overview and a build's screen get each board in service once, and no retired one. The overview and the screen of a board in service get each current build once, and no archived one. A retired board gets no builds, and no work on its sheet.
- A build's boards and a board's builds come quickest first, with "Can't" last.
- The builds that work is said to lose are just the current ones that the board runs now, and then wouldn't. A "Can't" sheet has none.
- A build's screen gets a warning exactly when no sound board could meet its needs.
- A board's form or sheet gets the board as it's saved, with its revision, the author and time of its latest entry, and the lab's relations. Each step says which wording it's from.
- A build's form requires and forbids just what's saved.
- Each step of a log entry gets the title of the wording that it was logged under. It's marked exactly when the wording has changed since, unless the only change was to add its first undo instructions.
- Apply to boards gets the modification's present title, instructions and permanence, and each board once, with its name and revision. A board is marked as offered exactly when it's in service and hasn't the modification, and comes with just the current builds that it would stop running. It has a warning exactly when it would be unsound with the modification.
- A modification's screen gets every wording, newest first, with its author and time.

The checklists (site/src/checklist.stet, site/src/batch_reading.stet and share/breaches.stet):
- A board's list is the server's steps in their order, below any that were ticked and are no longer offered.
- The work to be saved is just the steps that are listed and ticked.
- Given the board and the relations that the screen has, a piece of work gets a warning exactly when it would leave that board unsound. Passing it the ticked work, and drawing the warning, are only tested.
- The relations that are found to be broken are just those that would be. Putting them into words is only tested.
- Apply to boards picks every ticked board for saving. It picks no other, unless work on that modification has been logged there and you haven't read it yet. Finding that work is only tested. So is making the request from the picked boards, and that unread work gets it refused.

Each mutation of the lab (src/boards.stet, src/builds.stet and src/mods.stet):
- Work is accepted exactly when all of these hold:
  - A hardware engineer sends it, with the board's latest revision and the present wording of each step. The steps are logged under those wordings.
  - The board is in service, and the work leaves it sound.
  - It takes off only what the board has, and applies only defined modifications that the board hasn't.
  - It undoes nothing permanent, and strikes off only what's permanent, with a note.
  - It has a step or a note.
- Editing a board, retiring it or returning it to service also needs a hardware engineer and the latest revision. It's then only refused if it edits a retired board, takes another board's name or one that looks blank, returns an unsound board, or asks for the status that the board has. Saving the details as they are changes nothing, whatever the revision.
- After any of those changes, the board and its one new log entry hold exactly what was sent, and no other board or entry changes.
- Applying a modification to several boards is accepted exactly when a hardware engineer sends at least one board, the screen had the modification's present wording, and each board comes with its latest revision, is in service, hasn't the modification and would be sound with it.
- Each of those boards then gains just that modification and one entry, all with the same note, author and time. If it's refused, nothing changes. Either way, no other board or entry does.
- So long as no name, version or title looks blank, a hardware engineer can add a board under any free name. A firmware engineer can register any build whose version is free, whose modifications exist and whose needs a sound board could meet, and no other. They can edit one on the same terms, and archive any. Each is saved as it was sent.
- A hardware engineer's definition or edit of a modification is accepted exactly when its title can be seen, it's permanent or says how to undo it, and its relations name modifications that exist, make no circle, leave every related modification possible on some sound board, and leave every board in service sound.
- It's then saved as it was sent, except that undo instructions or minutes that were left blank stay as they were. Its clashes hold from both sides, and no relation between other modifications changes. Passing the form's relations on to be checked and saved is only tested (`mods.relations_with`).
- An edit to a build or a modification is also refused if it's out of date. Stet's `Edit` decides that, and it isn't proved here.

For every mutation, including any that's added later (`State.rules` and `State.invariants` in src/state.stet, and src/rules.stet):
- Only hardware engineers change boards, modifications and relations, only firmware engineers change builds, and only admins rename people or say who is an engineer.
- Every board in service is sound. No change makes a circle of "built on" or a modification that no sound board could have, or gives a build needs that none could meet.
- No entry undoes what's permanent. One that strikes off has a note, and strikes off only what's permanent.
- Every change to a board adds a log entry that accounts for it, stamped with the account that made it and the time. No entry is edited or removed.
- An edit's entry has the true old details, and no entry applies what the board had or takes off what it hadn't.
- No wording is lost or altered. A new one comes only when the title or the instructions change, and is stamped with the account and the time. A step is logged under the wording that stands.
- No board, build or modification is given a name, a version or a title that looks blank.
- A retired board takes no change but its return.
- Boards, builds and relations are only given modifications that exist, and no board, build or modification is deleted.

The call for joining without an invitation always fails (src/account.stet). Switching someone's Hardware or Firmware changes that, and nobody else's (src/people.stet).

### Where the proofs stop
- They take Stet's store and accounts on trust, including who the caller is, and that a refused change saves nothing.
- They're about calls that end without a panic, so "accepted" means "not refused". A call panics if a board's latest entry, a wording or a modification that's named is missing, if a new row's key is taken, or if the saved relations have a circle.
- `State.rules` is about this version's changes, and doesn't look at rows that were saved some other way. A start only checks that their boards, builds and relations name modifications that exist, that each board has its latest entry, that the relations have no circle and leave each modification possible, and that the boards in service are sound (`State.invariants`).
- A type, and not a proof, makes a later mutation use the revision that the screen sent. Only src/ledger.stet can write to a board, its `change_board` and `work_on_boards` each take a `calls.Seen`, and package.stet doesn't let the server call `Seen.of`. So a later mutation that passes the board's own revision doesn't compile (test/own_revision.sh). That doesn't stop one that decodes a `Seen` on purpose, as if it were a request, or a new way to write inside src/ledger.stet itself.
- The claims and the code share some helpers, so a mistake in one wouldn't fail a proof. These jobs are only tested:
  - Deciding which names count as the same (`name_key`), and which look blank (`looks_blank`).
  - Giving a screen the name and time that were saved with an entry or a wording (`labels.byline` and `Mod.present_wording`), and a build's title (`Build.title`).
  - Reading an Undo step's instructions and minutes from its modification (`Undoing.procedure`).
  - Judging a step's reason (`planning.is_true` and `planning.is_asked_for`).
  - Reading which wording an entry or a request names (`version_of`). If it names none, that means the first.
- They say when there's a refusal or a "Can't", and not what its sentence names (src/explain.stet).
- They don't cover the views, which draw the answers and pass on what's ticked and typed. Screens that were loaded at different times can differ until they hear of the change.

## What's checked at run time
- That no build both requires and forbids a modification, that one which isn't permanent has a way to be undone, and the limits on lengths and minutes. A request that breaks one is refused as it's read.
- That only an admin names someone else who has no name yet, and that nobody is given a name that looks blank. Those are the two uses of `guard_rule`.
- The store's indexes refuse a second board with a name, or a second build with a version, whichever mutation saves it.

## What's only tested
- What the screens draw. src/screens.tests reads the overview, both kinds of screen and every bench sheet, for all the boards and builds that three unrelated modifications allow. With relations, src/answers.tests and src/permanence.tests read one lab's screens, and a sheet's reasons and warnings in print.
- What a refusal or a "Can't" names, and the relations on a modification's screen.
- That each checklist's warning names the modifications in the way, and follows the ticks, the boards and the relations. src/warnings.tests compares generated sittings with the relations as they're saved.
- That Enter in a relation's picker never saves its form.
- That the overview's Build column takes at most half of the table, and that each board fits beside it. src/overview.tests measures that in Chromium, from 360 to 1,920 pixels.
- That planning ends, and doesn't panic. src/search.tests compares generated labs and days with a search of every board that five modifications allow.
- That a tick keeps its verb when a relation changes, and that only the Record work screen offers Strike off. The server can't tell which screen a request is from.
- That each form sends what was entered, with the revision and the wordings that it was begun with, until the person has read or confirmed what changed. src/unread.tests tries each form that alters a board through a reload, Back and a new tab, and through generated visits while someone else moves the board.
- That Apply to boards names each board in the way and keeps its ticks and note, and what it does when a ticked board is changed, retired or given the modification meanwhile (src/batches.tests and src/batch_screen.tests).
- That a checklist shows both wordings, which modifications a board's screen marks, and that a sheet prints its latest entry.
- Which ticks still count, and which work a sheet warns of, as the board and the build change under it. src/sittings.tests compares generated sittings with a paper sheet.
- That the lab's forms keep what was entered through a reload or Back, and that two people's edits to a build are merged, with each dispute named. So are two people's edits to a modification's clashes.
- That every link has an address, that the sidebar's lead to their screens, and that its avatar is given light colors. How those look was only checked by eye.
- The log as it's read back, and that ordinary changes don't panic. src/notebook.tests compares generated days with a plain model.
- The lists of boards, builds and modifications, a build's needs as they're shown, where a modification is used, and the order of names.
- That case, spaces and invisible characters don't make a name different, and that a name with nothing else looks blank. src/records.tests checks, for every character, that those two rules agree.
- Signing in and invitations, that visitors see nothing, and that only admins see email addresses.
- Several people saving at once, lost replies, crashes and restarts.

## Reading the code
Start with share/fit.stet, and then src/records.stet, src/state.stet and src/ledger.stet. The bench work comes from src/relations.stet, src/planning.stet and src/answers.stet, in that order. src/access.stet says who may do what, and the other files in src/ export what the screens in site/src/ call. No table is `Private`, since everyone who can sign in may read every row.

The page uses Stet's look, data tables, tabs, menus, dialogs, toasts, tooltips and icons, and `MultiSelect` for relations. It leaves these:
- `MultiSelect`, for a build's needs. One three-way choice for each modification shows the whole catalog, and can't be both required and forbidden.
- A data table's selection, and `MultiSelect`, for Apply to boards. It's the same checklist as Record work, since its ticks belong to the form's draft, and a ticked board opens out to hold its warning and its unread entries.
- `calls.deciding_on`, for boards. It stops one press after a change and lets the next through, where the brief wants a refusal. So a form keeps its revision until the person says that they've read the change.
- `diff_view`, for two wordings. Its `Prose` merges them into one text, and its `Diff` is for files of code. Someone has to check their work against the whole of each wording, so those are two cards.
- Shortcuts, since there are only four places to go.

## Putting it online
Stet's pages are experimental, and `stet doc KNOWN.pages` lists their known bugs.

For a hosting service, run `stet release --verify --target x86_64-linux-gnu` and then `stet deploy docker`, which adds a Dockerfile and out/backup. Ship everything in out/, and give it these settings. `stet doc DEPLOY BACKUPS` has the rest.
- HOST=0.0.0.0 serves other machines, and PORT is 8080 by default. HOSTS lists the names that people call it by, separated by commas, such as notes.example.com or a router's nas.lan or nas.fritz.box. The server refuses any other, apart from an address or a local name such as localhost.
- STET_BEHIND_PROXY=https says that a proxy in front of it handles TLS. With no proxy, as on a local network, set it to `none`. Passwords and cookies then travel unencrypted.
- DATA is the folder that it saves in, which has to be on a disk that lasts. After the first start, set DATA_THERE=1, so that it won't start empty if that disk is missing. Back it up with `out/backup --from FOLDER --to NEW_FOLDER`, and never with cp.
- ADMIN_EMAIL and ADMIN_PASSWORD add an admin. Use an address that's yours, since its mail can reset the password. If no admin can sign in, a new address adds another.
- SMTP is the mail relay's HOST:PORT, and SMTP_LOGIN is user:password@HOST if it needs a login. MAIL_FROM is the sender's address, and SITE_URL is where a mail's links lead.

A release won't start on data in which two boards, or two builds, have what it counts as the same name. Its log has their ids. Rename one in the release that saved them. Earlier releases accepted two names or versions that differ only by a control character or the blank braille pattern, and this one counts them as the same.

An unsaved edit to a board that an earlier release left on someone's device may not say what they had read. They're then asked to read the board's whole log before it's saved.

A lab that was saved before wordings were kept opens as it was. Once this release has saved an edit or some work, going back to that one takes a backup.

A lab that was saved before there were relations opens with none, and gives the same answers. Once this release has saved a modification or some work, going back to that one takes a backup.
