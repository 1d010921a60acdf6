# Which Board Runs This

A log of hand modifications to prototype circuit boards, which tells firmware engineers which boards can run each build.

Hardware engineers define modifications, and record applying and undoing them. Firmware engineers register builds, with what each requires and forbids. The overview sets every build against every board. Where a board doesn't suit, its *bench sheet* has the steps, their instructions, the time they'll take and the builds that the board would stop running. It can be printed, or ticked off into the board's log. NOTES.md has the rules, and the open questions.

## Starting it

    ADMIN_EMAIL=you@example.com ADMIN_PASSWORD=a-long-password stet run

Sign in at http://127.0.0.1:8080. Under People, switch on Hardware or Firmware for yourself, and invite the team. With no mail settings, each invitation's link is printed by the server. It starts with no settings at all, but nobody can sign in until there's an admin. Any admin can demote or disable another.

    stet run --watch                  # serves it on port 8081, and shows each change that you save
    stet prove --thorough             # proves the claims
    stet test --thorough --scripts    # runs the tests, which need Node 22.15 or later, and Chromium

## What's proved
For any board and any build (share/fit.stet, and `plan` in src/matching.stet):
- The server finds no work to do exactly when the board has every required modification and no forbidden one.
- Otherwise the steps that it lists can be done, make the board suit the build, are all necessary, and leave the other modifications alone.

For every mutation, including any that's added later (`State.rules` in src/state.stet):
- Only hardware engineers change boards and modifications, only firmware engineers change builds, and only admins say who is an engineer.
- Every change to a board adds a log entry that accounts for it, stamped with the account that made it and the time. No entry is edited or removed.
- Boards and builds are only given modifications that exist, and no board, build or modification is deleted.

For the three mutations that change a board (src/boards.stet and src/ledger.stet):
- The board isn't changed unless the revision that was sent is still its latest.
- Work isn't recorded if it applies what the board has, or undoes what it hasn't.

These take Stet's store and accounts on trust.

## What's only tested
- That a proper change is accepted, and saves what was asked for. The proofs about changes only say what's refused.
- That each form sends the revision that its screen was loaded with, until the person has read what changed.
- All that the screens show, including which boards and builds are compared, the instructions, the times, the order and the bench sheet.
- That visitors see nothing, that only admins see email addresses, and that names are unique.
- Several people saving at once, lost replies, crashes and restarts.

## Reading the code
Start with share/fit.stet, and then src/records.stet, src/state.stet and src/ledger.stet. src/access.stet says who may do what, and the other files in src/ export what the screens in site/src/ call. No table is `Private`, since everyone who can sign in may read every row.

The page uses Stet's look, data tables, tabs, menus, dialogs, toasts, tooltips and icons. It leaves these:
- `MultiSelect`, for a build's needs. One three-way choice for each modification shows the whole catalog, and can't be both required and forbidden.
- `calls.Seen`, for boards. Its page half stops one press after a change and lets the next through, where the brief wants a refusal. So a form keeps its revision until the person says that they've read the change.
- Shortcuts, since there are only four places to go.

## Putting it online
Stet's pages are experimental, and `stet doc KNOWN.pages` lists their known bugs.

For a hosting service, run `stet release --verify --target x86_64-linux-gnu` and then `stet deploy docker`, which adds a Dockerfile and out/backup. Ship everything in out/, and give it these settings. `stet doc DEPLOY BACKUPS` has the rest.
- HOST=0.0.0.0 serves other machines, and PORT is 8080 by default. HOSTS lists the names that people call it by, separated by commas, such as notes.example.com or a router's nas.lan or nas.fritz.box. The server refuses any other, apart from an address or a local name such as localhost.
- STET_BEHIND_PROXY=https says that a proxy in front of it handles TLS. With no proxy, as on a local network, set it to `none`. Passwords and cookies then travel unencrypted.
- DATA is the folder that it saves in, which has to be on a disk that lasts. After the first start, set DATA_THERE=1, so that it won't start empty if that disk is missing. Back it up with `out/backup --from FOLDER --to NEW_FOLDER`, and never with cp.
- ADMIN_EMAIL and ADMIN_PASSWORD add an admin. Use an address that's yours, since its mail can reset the password. If no admin can sign in, a new address adds another.
- SMTP is the mail relay's HOST:PORT, and SMTP_LOGIN is user:password@HOST if it needs a login. MAIL_FROM is the sender's address, and SITE_URL is where a mail's links lead.
