# Wrenfield Development Points

A scoreboard for the invented town of Wrenfield, where a building proposal earns extra floor area by scoring points for things like open space and affordable homes. Reviewers cite the drawing sheets behind each score. When a planner records a resubmission, only the points on the changed sheets become doubtful, and the board says who has to look again before the hearing. There's also a worklist for each department, a history and staff notes for each proposal, and a live display for the hearing room.

## Starting it

    ADMIN_EMAIL=you@example.com ADMIN_PASSWORD=choose-a-password stet run --watch

Open http://127.0.0.1:8081, sign in, and press **Load six sample cases**. Under **People**, invite a planner, and a reviewer or two, since only reviewers can score. With no mail settings, each invitation's link is printed in the terminal. To see a sample as its applicant would, invite an applicant and give them the proposal with **Edit**. `stet run --watch` and the tests need Node 22.15 or later.

Anyone can join as an applicant, and sees no proposal until a planner opens one for them. Admins give out the other roles, and can demote or disable each other. The app keeps sheet numbers and revisions, and not the drawings themselves.

## Reading it

[NOTES.md](NOTES.md) has the rules. The points schedule is share/schedule.stet, and src/proposal.stet and src/drawings.stet work out what's firm and what may be certified. src/state.stet lists the rules that every change has to pass, and src/access.stet says who may see and do what. The screens are in site/src/.

## What's proved, and what's tested

    stet prove --thorough
    stet test --thorough --scripts

**Proved for every change that the server can make,** and checked again as each is saved:
- Only a reviewer in a criterion's department changes its score, and in their own name. A new score is on the schedule, and cites one or more sheets, all of them current.
- Only a planner or an admin changes anything else about a proposal.
- A doubtful score never turns firm without being replaced.
- No proposal is certified with too few firm points, or with any that are doubtful. While it's certified, its scores, drawings, address, floor area and target don't change.
- Each change to a proposal adds a history entry in the caller's name. What the entry says is only tested.
- No proposal, history entry or note is removed, no entry or note is rewritten, and only the staff add notes.

Loading the samples is exempt from the rules about who scores, what they cite and who is named in the history. That a sample has earned its certificate is checked each time they're loaded.

**Proved of the functions that decide.** That the routes pass them the right things, and save or send their answers, is only tested.
- A proposal's firm points are those of the scores whose sheets are all current, and the rest of what's been awarded is doubtful.
- A resubmission puts in doubt the scores that cite a sheet it revises or withdraws, and no others. Which resubmissions are accepted is only tested.
- An uncertified proposal takes any score that's on the schedule and cites current sheets. A refused score leaves it as it was.
- An uncertified proposal can be certified exactly when its firm points reach the target and none are doubtful.
- Fetching or listing proposals never gives an applicant someone else's, and they can always fetch their own.
- Only one function can look inside a saved staff note, and it never does for an applicant.

**Checked on every change, and tested:** only an admin sets a department, and only a planner or an admin sets someone else's name.

**Only tested:**
- Everything on the page, including its figures and bars, who needs to look again, and the hearing display.
- Unreviewed points, the schedule's own numbers, the roles' ranks, and reading a pasted sheet index.
- That no reply to an applicant changes when a staff note or someone else's proposal is added.
- Screens that are out of date, people acting at once, lost replies, crashes and restarts.
- Accounts and invitations.

## Stet's parts

The page uses Stet's look, data_table, MultiSelect, dialog, tabs, menus, toasts, tooltips, relative_time, avatar and icons. It leaves two that might have fitted. The applicant is chosen with a plain select, since combobox's SelectField edits an optional, and a proposal always has an applicant. The display's agenda isn't tabs, since a clicker's keys have to work wherever the focus is, and mustn't wrap round from the last item to the first.

## Putting it online
Stet's pages are experimental.

For a hosting service, run `stet release --verify --target x86_64-linux-gnu` and then `stet deploy docker`, which adds a Dockerfile and out/backup. Ship everything in out/, and give it these settings. `stet doc DEPLOY BACKUPS` has the rest.
- HOST=0.0.0.0 serves other machines, and PORT is 8080 by default. HOSTS lists the names that people call it by, separated by commas, such as notes.example.com or a router's nas.lan or nas.fritz.box. The server refuses any other, apart from an address or a local name such as localhost.
- STET_BEHIND_PROXY=https says that a proxy in front of it handles TLS. With no proxy, as on a local network, set it to `none`. Passwords and cookies then travel unencrypted.
- DATA is the folder that it saves in, which has to be on a disk that lasts. After the first start, set DATA_THERE=1, so that it won't start empty if that disk is missing. Back it up with `out/backup --from FOLDER --to NEW_FOLDER`, and never with cp.
- ADMIN_EMAIL and ADMIN_PASSWORD add an admin. Use an address that's yours, since its mail can reset the password. If no admin can sign in, a new address adds another.
- SMTP is the mail relay's HOST:PORT, and SMTP_LOGIN is user:password@HOST if it needs a login. MAIL_FROM is the sender's address, and SITE_URL is where a mail's links lead.
