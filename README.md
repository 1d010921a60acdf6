# Which Board Runs This

This web app is a log of the hand modifications on a team's prototype circuit boards. It tells firmware engineers which boards can run each build, and what bench work would make the others suitable.

Hardware engineers define modifications, and record applying and undoing them. Firmware engineers register builds, with the modifications that each requires and forbids. The overview sets every build against every board.

## A first session
Start the server, and sign in at http://127.0.0.1:8080 with the same address and password.

    ADMIN_EMAIL=you@example.com ADMIN_PASSWORD=a-long-password stet run

1. Under **People**, switch on Hardware and Firmware for yourself.
2. Under **Mods**, press **Define a modification**. Give it the title "Pull-ups". Say "Fit 4.7k at R1 and R2." and 10 minutes to apply it, and "Remove R1 and R2." and 5 minutes to undo it. Press **Define**, and it becomes M1.
3. Under **Boards**, press **Add a board**. Name it "EVT-1", and press **Add**.
4. Under **Builds**, press **Register a build**. Enter the firmware "hub" and the version "1.0", mark M1 as **Required**, and press **Register**. The build's screen says "Runs on 0 of 1 board".
5. Follow the **Bench sheet** link beside EVT-1. The sheet says "1 step, 10 min", and has M1's instructions. You can print it.
6. Tick "Apply M1 Pull-ups", and press **Save to the log**. The build's screen now says "Runs on 1 of 1 board", and EVT-1's log says "Applied M1 Pull-ups".

Next, invite your team under People. With no mail settings, `stet run` prints each invitation's link. A built server needs the mail settings below, or SMTP=log to print the links.

## What else it does
- **Record work**, on a board's screen, logs any steps or just a note. **Apply to boards**, on a modification's screen, logs that one on several boards at once.
- If someone else changes a board while your form is open or put away, nothing is saved until you've read their change.
- A modification can be *built on* others, or *clash* with others. A board is *sound* if it has everything that its modifications are built on, and no two that clash. Bench work keeps it sound, and where no work would do, the screens say "Can't".
- A *permanent* modification can't be undone. If it was logged by mistake, you can strike it off.
- A modification's *wording* is its title and instructions. You can correct that, and the log still shows each step under the wording of its time.
- A board is *in service* until it's retired, and a build is *current* until it's archived.

NOTES.md has the rules in full.

## Limits
- The app can't tell a corrected wording from a different circuit, so define a new modification if the circuit changes.
- A board that has an earlier wording still suits the same builds. Only its own screen and its log mark that, and a build's screen doesn't.
- A printed sheet doesn't say when each step was worded, so work from old paper can be logged under newer instructions.
- On Apply to boards, nothing points out that someone else's work has dropped one of your ticks.
- Unsaved work isn't listed anywhere, so ticks can be left on a sheet that nothing links to once the board suits.
- If you click Define or Save with unmatched text under "Built on" or "Clashes with", the modification is saved without that relation.
- The searches on Boards and Builds ignore the modifications that their rows show.
- A space before a board's name puts it first in the lists.
- An admin isn't told when an invitation bounces, and only the server's log has the refusal.
- After a backup is restored, everyone should discard their drafts, since an older draft can be saved over entries that it never showed.
- A retired board can't return to service if a later relation has left it unsound. Lift the relation, return the board, rework it, and put the relation back.

## What's proved, and what's only tested
`stet prove --thorough` proves these rules:
- The server finds no work to do exactly when a sound board has every modification that a build requires, and none that it forbids.
- Otherwise its steps can be done in their order, keep the board sound, and make it suit. None can be left out, and none undoes anything permanent. It only says "Can't" if no such work exists.
- The overview, a build's screen, a board's screen and the bench sheet are all sent that same answer, or its size. No board in service or current build is left out, and the builds that work is said to lose are just those that it would.
- Only hardware engineers change boards and modifications, and only firmware engineers change builds. Only admins rename people or say who is an engineer, and the call to join without an invitation always fails.
- Work is accepted exactly when a hardware engineer sends it with the board's latest revision and each step's present wording, it isn't empty, and the board can take it under the rules in NOTES.md. It's saved as it was sent. Apply to boards logs every board in its request, or none.
- Changing a board's details, retiring it or returning it needs its latest revision too.
- Every change to a board adds an entry to its log, with the account and the time. No entry or wording is altered, and no board, modification or build is deleted.
- Every board in service stays sound. No change makes a circle of "built on", or gives a build needs that no sound board could meet.
- Given a checklist's work, and the board and relations that its screen has, a broken relation is found exactly when the board would be unsound.

The proofs trust Stet's store and accounts, and say nothing of a call that panics. They're about this release's changes, so rows that another release saved only get a few checks at a start. That a new mutation can't pass a board's own revision as the seen one rests on a type (test/own_revision.sh).

The limits on lengths and minutes are checked on every call. So are the rules that no build both requires and forbids a modification, and that a person's name isn't blank.

`stet test --thorough --scripts` needs Node 22.15 or later, and Chromium. These things are only tested:
- The tests read what the screens draw, and what a refusal, a warning or a "Can't" says.
- They check that each form sends what was entered, with the revision and the wordings that the person has read, and that its draft comes back. They also check which ticks still count.
- They cover the helpers that the claims share with the code. Those decide which names are blank or alike, find an entry's author and wording, read an Undo step's instructions and minutes, judge a step's reason, and pass on a form's relations.
- They compare generated days in the lab with plain models, which shows that planning ends and that the log reads back correctly.
- They try signing in, invitations, who can see what, several people saving at once, lost replies, crashes and restarts.

## Putting it online
Run `stet release --verify --target x86_64-linux-gnu` and then `stet deploy docker`, which adds a Dockerfile and out/backup. Ship everything in out/, and give it these settings:
- HOST=0.0.0.0 serves other machines, and PORT is 8080 by default. HOSTS lists the names that people call it by, separated by commas. The server refuses any other, apart from an address or a local name such as localhost.
- STET_BEHIND_PROXY=https says that a proxy in front of it handles TLS. With no proxy, set it to `none`. Passwords and cookies then travel unencrypted.
- DATA is the folder that it saves in, which has to be on a disk that lasts. After the first start, set DATA_THERE=1, so that it won't start empty if that disk is missing. Back it up with `out/backup --from FOLDER --to NEW_FOLDER`, and never with cp.
- ADMIN_EMAIL and ADMIN_PASSWORD add an admin, and nobody can sign in until there is one. Use an address that's yours, since its mail can reset the password. If no admin can sign in, a new address adds another.
- SMTP is the mail relay's HOST:PORT, and SMTP_LOGIN is user:password@HOST if it needs a login. MAIL_FROM is the sender's address, and SITE_URL is where a mail's links lead. Without these or SMTP=log, nobody can be invited.

### Coming from an earlier release
An earlier release's lab opens with the same answers, unless two boards or two builds have names that now count as the same. The server then won't start, and logs their ids, so rename one in the release that saved them. An old draft that doesn't say what had been read asks for the board's whole log to be read. Once anything new is saved, going back to a release from before wordings or relations takes a backup.

## Reading the code
Start with share/fit.stet, and then src/records.stet, src/state.stet and src/ledger.stet. The bench work comes from share/relations.stet, src/planning.stet and src/answers.stet, in that order. src/access.stet says who may do what, and the screens are in site/src/. `stet run --watch` serves the app on port 8081, and shows each change that you save.

The page uses Stet's own look and parts, apart from these:
- A build's needs don't use `MultiSelect`, since a three-way choice for each modification can't be both required and forbidden.
- Apply to boards uses neither that nor a data table's selection, since its ticks belong to a draft, and each opens out to hold its warnings.
- Boards don't use `calls.deciding_on`, which lets a second press through where the brief wants a refusal.
- Two wordings don't use `diff_view`, since someone has to check their work against the whole of each.
- There are no shortcuts, since there are only four places to go.
