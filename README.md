# Wrenfield Development Points

In the invented town of Wrenfield, a building proposal earns extra floor area by scoring points for things like open space and affordable homes. Each time the architect sends revised drawings, the planner has to find out whose scores still stand. This web app tells them.

Reviewers cite the drawing sheets behind each score. When a planner records a resubmission, only the points on the changed sheets become doubtful, and the board says who has to look again before the hearing. A proposal can be certified once its firm points reach its target and none are doubtful. There's also a worklist for each department, a history and staff notes for each proposal, and a live display for the hearing room.

## Starting it

You need Stet, and Node 22.15 or later.

    ADMIN_EMAIL=you@example.com ADMIN_PASSWORD=choose-a-password stet run --watch

Open http://127.0.0.1:8081, and sign in with that address and password. You're an admin, and can do all that a planner does.

## Recording a resubmission

1. Press **Load six sample cases**, and open **Orchard Commons**. It has 62 firm points against a target of 55, so it's "Ready to certify".
2. Its architect has sent three sheets. Press **Paste an index**, and paste these lines:

       L-101 Open space plan Rev B
       A-100 Basement plan Rev B
       A-105 Roof plan Rev A

3. Choose **Only the sheets sent**, and press **Preview**. A-100 and L-101 are revised, since both were at rev A. The preview says "This puts 18 firm points in doubt."
4. Press **Record it**. The 15 points for public open space and the 3 for bicycle parking are now doubtful. The 6 for energy stay firm, since A-105 is still at rev A. That leaves 44 firm points, and **Certify** can't be pressed.
5. Press **Board**. Under "Who needs to look again", Orchard Commons now waits for Parks, where June Halloran relied on L-101, and for Transportation, where Theo Brandt relied on A-100.

Only reviewers can score. To take the second look yourself, go to **People** and invite a reviewer in Parks. With no mail settings, the invitation's link is printed in the terminal. Open it in a private window, choose a password and sign in. On Orchard Commons, press **Look again** and then **I've checked L-101 rev B**. **Save score** then makes those 15 points firm.

Anyone can join as an applicant, and sees no proposal until a planner opens one for them. To see a sample as its applicant would, invite an applicant and give them the proposal with **Edit**. Admins give out the other roles, and can demote or disable each other.

### Pasting sheets
Each line has a sheet's number and title, and may end with the architect's revision mark. Marks have no order, and 01 differs from 1.

| Where the mark is | Example (⇥ is a tab) | Title | Mark |
|-|-|-|-|
| After the word "Rev", in any case, with or without a dot | `A-101 Site plan rev. b` | Site plan | B |
| After the line's second tab | `A-201⇥Homes⇥02` | Homes | 02 |
| Neither | `C-101 Block B` | Block B | none |

Spaces and tabs at either end of a line are ignored. The title is always required, so "A-101 Rev C" is refused.

**Paste an index** works out a resubmission from the marks, so there every line needs one. Name any sheet that the architect changed without a new mark. The preview asks whether a sheet has changed if it has no mark yet, or keeps its mark under another title, as when the architect renumbers. If there's no index, press **Record resubmission** and name the sheets by hand.

## Limits

**What the app can't know**
- It keeps sheet numbers, titles and marks, and not the drawings, so it can't tell which print a reviewer read. Someone who reads an old print, and opens the proposal only after the resubmission, cites the new revision without being asked.
- An index can't show a change under the same number, title and mark, and no score follows a drawing to a new number.

**What can be entered**
- A set has 1 to 500 sheets. A sheet number has up to 12 letters, digits, hyphens and dots, with at least one digit. A title has up to 100 characters, not counting its mark. A mark has 1 to 4 letters (A to Z) and digits. Numbers and marks are saved in capitals.
- Any other ending stays in the title and gives no mark, such as "RevB", "(Rev B)", "Rev A.1", five characters, or a mark with a date after it. A title that itself ends like a mark, or a short third column such as a paper size, is read as one.
- Sheets have to be pasted without their row numbers. Some sets really are numbered 1, 2, 3, so a line is refused for this only if its first word is all digits, with or without a final dot, and its second is a sheet number that begins with a letter. "4 L2 plan" is refused too, so write that one as "4 Level 2 plan".
- A new or changed hearing date has to be in the years 2000 to 2099.

**Running the server**
- Every admin who is added at startup is called "Admin", and the history can't tell two apart, so invite any others by name.
- Setting the server's clock back can leave the wrong last activity on the board.
- Case numbers run in order, so an applicant can tell how many proposals came before theirs.
- This version opens every earlier version's data, but going back to an earlier version takes a backup from before the upgrade.

## What's proved, and what's only tested

    stet prove --thorough
    stet test --thorough --scripts

A rule under **Proved for every change** holds for anything that the server can save, including code that's added later, and is checked again at each save (src/state.stet). One under **Proved of today's code** covers the calls that exist now, and a new call needs claims of its own. An admin counts as a planner throughout.

The proofs are about calls that return, so they don't rule out a panic. They take Stet's word for how rows are stored, and for who is signed in. The server's proofs begin with the call that reaches it, and end with its reply. They don't show that a form sends what someone meant, that a button sends anything, or that a screen shows what it was sent. Those are only tested, and so are the words of each refusal.

Loading the samples is exempt from the rules about hearing dates, new scores, new history entries and the name on a certificate. That a sample has earned its certificate is checked each time they're loaded.

### Who can score
**Proved for every change**
- Only a reviewer in a criterion's department changes its score, and in their own name. Only an admin sets a department.
- A new score is on the schedule, and cites one or more sheets, all of them current.

**Proved of today's code**
- A score is accepted exactly when it meets those two rules, its reviewer has seen the score that it replaces, and the proposal is uncertified. Its points, sheets and finding are saved as they were sent, and a refused score changes nothing.
- That reviewer can also withdraw a score from an uncertified proposal. Giving or withdrawing one changes no other score.

**Only tested.** Tests check the schedule's own numbers, which department has each criterion, and which revision the score form cites.

### What a resubmission puts in doubt
**Proved for every change**
- A firm score turns doubtful just when a resubmission, by hand or from an index, revises or withdraws a sheet that it cites, and the history names that sheet. A doubtful score never turns firm without being replaced.
- A sheet never changes or loses its mark while a score that cites it stays firm.
- Each change to the drawings puts every earlier preview of an index out of date.

**Proved of today's code**
- A resubmission by hand is accepted exactly when it's from a planner who has seen the latest submission, the proposal is uncertified, and it makes sense. To make sense, it has no line that can't be read, names some sheet, revises or withdraws only sheets in the set, doesn't do both to one, adds only new ones, and leaves 1 to 500.
- It gives its revised and new sheets the new revision, clears the revised ones' marks, and removes the withdrawn ones. The other sheets stay as they were.
- Only a planner gets a preview of an index, and only on an uncertified proposal. The changes that come with the preview are just those that the index would make, and are the ones that it saves and puts in the history.
- An index is accepted exactly when it's from a planner, the proposal is uncertified, its preview is still true of the drawings, and it makes sense. To make sense, it has no line that can't be read, lists some sheet and every sheet that's called revised, changes something, and leaves at most 500. It also answers for each sheet that has no mark, or the same mark and another title, and isn't called revised. A refused index changes nothing.
- It makes each sheet new, withdrawn, revised or unchanged as NOTES.md says, and gives each listed one its title and mark. It takes a submission number exactly when a sheet is new, withdrawn or revised.
- It never changes a sheet's title and leaves a score on it firm, unless it comes with the answer "Unchanged" for that sheet and those two titles.

**Only tested.** Tests check how pasted lines and their marks are read, and that a field takes just the sheet whose number was typed. They check that the warning of points in doubt is what the save then does. They also check a preview's lists, count, questions and warning of an old index, that the page sends the answer that was pressed, and that it saves the preview that it's showing. The table of sheets, the name of each revision and the marks of superseded revisions are only tested too.

### What the board says
**Proved of today's code**
- Firm points are those of the scores whose sheets are all current, and the rest of what's been awarded is doubtful. A case file marks the same scores as doubtful. Unreviewed points are the top steps of the criteria with no score.
- Each of the five statuses is sent just when the scores and the certificate call for it, and no proposal is called short of a target that the looks still due could reach.
- An uncertified proposal asks for one second look at each doubtful score, with its reviewer and changed sheets, one first look at each criterion with no score, and nothing else. Their points add up to its doubtful and its unreviewed points. A certified one asks for none.
- Archived proposals are in the archive and not on the board. An agenda has just that day's proposals that aren't archived.
- A proposal's last activity has the time and the author of its last history entry. For the staff alone, its last note takes that place if it's later and they can open it.
- The page never chooses the label "Quiet" for a certified or archived proposal. Any other counts as quiet just when its last activity was 14 or more days before today.

**Only tested.** Tests check the figures and bars, the grouping of looks by department, the label "Not rescored", the hearing display, and the wrapping of long text. For last activity, they check that the last entry and note are the newest, and that reading, previewing or being refused leaves it alone. They also check that its days go by the viewer's time zone, that "Quiet" is put on the quiet ones, and that its column sorts and can be searched.

### When a proposal is certified
**Proved for every change**
- No proposal is certified with too few firm points, with any that are doubtful, or in another planner's name.
- While a proposal is certified, its scores, drawings, marks, titles and details stay as they are. Only its hearing date can be edited.

**Proved of today's code**
- A request to certify is accepted exactly when it's from a planner who has seen the latest change, the proposal is uncertified, its firm points reach the target, and none are doubtful. Such a planner can also reopen any certified proposal, and archive any proposal or put it back.

### Who sees what
**Proved of today's code**
- The staff get every proposal on their board or in their archive, and an applicant gets all of their own and no others. The staff and a proposal's applicant get its case file and history, and anyone else is refused just as for a missing one.
- Only one function can look inside a saved staff note, and it never does for an applicant. An applicant who asks for notes always gets the same refusal.
- Adding a staff note changes nothing on an applicant's board or archive, or in anyone's case file, history, agenda or account details. On the staff's board and archive, it changes only last activity.

None of that covers how long a reply takes (src/privacy.stet).

**Only tested.** Tests check that a staff note shows in no mutation's reply to an applicant, and that someone else's proposal changes nothing else that they're sent. They check that the hearing display shows none of a note, saved or not, through outages, Back and a lost session. They also check that all of the staff can open every note, and that a half-written one is kept.

### Opening and editing a proposal
**Proved for every change**
- Only a planner opens a proposal, changes anything about it but its scores, or sets someone else's name.
- A proposal is never handed to someone who gave one of the scores that it carries, firm or doubtful.
- A new or changed hearing date is in the years 2000 to 2099.

**Proved of today's code**
- A proposal is opened for someone, or handed to them, only if they're an applicant whose account isn't disabled.
- It opens with no scores and 1 to 500 sheets. That its case number is unused is checked on every call.

**Only tested.** Tests check that valid new proposals and edits are accepted, and that their sheets and edited details are saved as entered. They check that a proposal's applicant is never on the staff. Accounts, invitations, the names that people are given and who may give out a role are only tested too.

### Whether the record can be trusted
**Proved for every change**
- Each change to a proposal adds a history entry, and every new entry is in the caller's name.
- No proposal, history entry or note is removed, no entry or note is rewritten, and only the staff add notes.

**Proved of today's code**
- Scoring, resubmitting, editing, certifying, reopening and archiving each touch only their own part of one proposal, and save one history entry that's true of it.
- Each line of a history comes from one of that proposal's entries, and has that entry's time and author.
- Converting an earlier version's resubmission keeps the sheets that it named, with their titles and marks.

**Only tested.** Tests check the history's words and order, that an entry has the time at which it was saved, and that a line never gains a later mark. They check a note's proposal, text, author and time. They check that data from four earlier versions still opens, even where today's rules would refuse it. They also try people acting at once, lost replies, crashes and restarts, and check that someone's own change doesn't stop their next action.

## Reading the code

[NOTES.md](NOTES.md) has the rules. The server is in src/, the page is in site/src/, and share/ has what both use.

| To see | Read |
|-|-|
| The points schedule | share/schedule.stet |
| What's firm, and what may be certified | src/proposal.stet |
| A drawing set, and a resubmission by hand | src/drawings.stet and src/planning.stet. share/marks.stet names a revision |
| An index | src/sheet_parsing.stet reads its text, src/index_comparing.stet finds what it changes, and src/index_saving.stet previews and saves it |
| Last activity | src/activity.stet finds it, and site/src/last_activity.stet says when it's quiet |
| The rules that every change has to pass | src/state.stet and src/rules.stet |
| Who may see and do what | src/access.stet. site/src/hearing_privacy.stet keeps notes off the projector |
| What the screens share | In site/src/, layout.stet has the frames, form_parts.stet the forms' parts, sheet_picker.stet the field for sheets, and impact.stet the warning of points in doubt |
| What the tests share | src/helpers/, which [AGENTS.md](AGENTS.md) describes |

### Stet's parts
The page uses Stet's look, data_table, MultiSelect, dialog, tabs, menus, toasts, notices, tooltips, relative_time, avatar and icons. It leaves four that might have fitted. The applicant is chosen with a plain select, since combobox's SelectField edits an optional, and a proposal always has an applicant. The display's agenda isn't tabs, since a clicker's keys have to work wherever the focus is, and mustn't wrap round from the last item to the first. A half-written staff note isn't kept by drafts.Autosave, since that would store it on the device. An index's preview isn't a data_table, since paging or searching could hide a change or a question that the planner has to see.

## Putting it online
Stet's pages are experimental.

For a hosting service, run `stet release --verify --target x86_64-linux-gnu` and then `stet deploy docker`, which adds a Dockerfile and out/backup. Ship everything in out/, and give it these settings. `stet doc DEPLOY BACKUPS` has the rest.
- HOST=0.0.0.0 serves other machines, and PORT is 8080 by default. HOSTS lists the names that people call it by, separated by commas, such as notes.example.com or a router's nas.lan or nas.fritz.box. The server refuses any other, apart from an address or a local name such as localhost.
- STET_BEHIND_PROXY=https says that a proxy in front of it handles TLS. With no proxy, as on a local network, set it to `none`. Passwords and cookies then travel unencrypted.
- DATA is the folder that it saves in, which has to be on a disk that lasts. After the first start, set DATA_THERE=1, so that it won't start empty if that disk is missing. Back it up with `out/backup --from FOLDER --to NEW_FOLDER`, and never with cp.
- ADMIN_EMAIL and ADMIN_PASSWORD add an admin. Use an address that's yours, since its mail can reset the password. If no admin can sign in, a new address adds another.
- SMTP is the mail relay's HOST:PORT, and SMTP_LOGIN is user:password@HOST if it needs a login. MAIL_FROM is the sender's address, and SITE_URL is where a mail's links lead.
