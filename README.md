# Wrenfield Development Points

A scoreboard for the invented town of Wrenfield, where a building proposal earns extra floor area by scoring points for things like open space and affordable homes. Reviewers cite the drawing sheets behind each score. When a planner records a resubmission, by pasting the architect's index or by naming its sheets, only the points on the changed sheets become doubtful, and the board says who has to look again before the hearing. It also shows each proposal's last activity, and labels it "Quiet" after 14 days with none. There's a worklist for each department, a history and staff notes for each proposal, and a live display for the hearing room.

## Starting it

    ADMIN_EMAIL=you@example.com ADMIN_PASSWORD=choose-a-password stet run --watch

Open http://127.0.0.1:8081, sign in, and press **Load six sample cases**. Under **People**, invite a planner, and a reviewer or two, since only reviewers can score. With no mail settings, each invitation's link is printed in the terminal. To see a sample as its applicant would, invite an applicant and give them the proposal with **Edit**. `stet run --watch` and the tests need Node 22.15 or later.

Anyone can join as an applicant, and sees no proposal until a planner opens one for them. Admins give out the other roles, and can demote or disable each other. The app keeps sheet numbers, titles and revision marks, and not the drawings themselves, so it can't tell which print a reviewer read. Someone who reads an old print, and opens the proposal only after the resubmission, cites the new revision without being asked.

Every admin who is added at startup is called "Admin", and the history can't tell two apart, so invite any others by name. Setting the server's clock back can leave the wrong last activity on the board.

Paste a sheet index without its row numbers. Some sets really are numbered 1, 2, 3, so a line is refused for this only if its first word is all digits, with or without a final dot, and its second is a sheet number that begins with a letter. "4 L2 plan" is refused too, so write that one as "4 Level 2 plan".

### Revision marks
Wherever sheets are pasted, a line may end with the architect's mark. That's 1 to 4 letters (A to Z) and digits, and it's saved in capitals. Marks have no order, and 01 differs from 1.

| Form | Example (⇥ is a tab) | Title | Mark |
|-|-|-|-|
| After the word "Rev", in any case, with or without a dot | `A-101 Site plan rev. b` | Site plan | B |
| After the line's second tab | `A-201⇥Homes⇥02` | Homes | 02 |
| Neither | `C-101 Block B` | Block B | none |

The title is still required, so "A-101 Rev C" is refused, and its limit of 100 characters doesn't count the mark. Spaces and tabs at either end of a line are ignored. Anything else stays in the title and gives no mark, such as "RevB", "(Rev B)", "Rev A.1", five characters, or a mark with a date after it. A title that itself ends like a mark, or a short third column such as a paper size, is read as one.

**Paste an index**, on a proposal's screen, works out a resubmission from the marks, so there every line needs one. Say whether it's the whole set or only the sheets sent, name any sheet that the architect changed without a new mark, and check the preview. It asks whether a sheet has changed if it has no mark yet, or keeps its mark under another title, as when the architect renumbers or a paper size is read as the mark. A change under the same number, title and mark goes unnoticed, and no score follows a drawing to a new number. **Record resubmission** is for naming the sheets by hand.

## Reading it

[NOTES.md](NOTES.md) has the rules. The points schedule is share/schedule.stet, and src/proposal.stet and src/drawings.stet work out what's firm and what may be certified. src/index_comparing.stet works out what an index changes, and share/marks.stet names a revision. src/activity.stet finds a proposal's last activity, and site/src/last_activity.stet says when that makes it quiet. src/state.stet lists the rules that every change has to pass, and src/access.stet says who may see and do what. The screens are in site/src/.

## What's proved, and what's tested

    stet prove --thorough
    stet test --thorough --scripts

The proofs are about calls that return, so they don't rule out a panic. They take Stet's word for how rows are stored, and for who is signed in.

The server's proofs begin with the call that reaches it, and end with its reply. They don't show that a form sends what someone meant, or that a button sends anything. Those are only tested.

**Proved for every change that the server can make,** and checked again as each is saved (src/state.stet):
- Only a reviewer in a criterion's department changes its score, and in their own name. A new score is on the schedule, and cites one or more sheets, all of them current.
- Only a planner changes anything else about a proposal, or sets someone else's name. Only an admin sets a department. Here and below, an admin counts as a planner.
- A firm score turns doubtful just when a resubmission, by hand or from an index, revises or withdraws a sheet that it cites, and the history names that sheet. A doubtful score never turns firm without being replaced.
- A sheet never changes or loses its mark while a score that cites it stays firm.
- Each change to the drawings puts every earlier preview of an index out of date.
- A proposal is never handed to someone who gave one of the scores that it carries, firm or doubtful.
- A new or changed hearing date is in the years 2000 to 2099.
- No proposal is certified with too few firm points, with any that are doubtful, or in another planner's name.
- While a proposal is certified, its scores, drawings, marks, titles and details stay as they are. Only its hearing date can be edited.
- Each change to a proposal adds a history entry, and every new entry is in the caller's name.
- No proposal, history entry or note is removed, no entry or note is rewritten, and only the staff add notes.

Loading the samples is exempt from the rules about hearing dates, new scores, new history entries and the name on a certificate. That a sample has earned its certificate is checked each time they're loaded.

**Proved of each kind of save that the server has today.** A new kind needs claims of its own.
- A score is accepted exactly when all of these hold: it's from a reviewer in its department, who has seen the score that it replaces; the proposal is uncertified; and it's on the schedule and cites one or more sheets, all current. Its points, sheets and finding are saved as they were sent. A refused score changes nothing.
- Such a reviewer can also withdraw a score from an uncertified proposal. Giving or withdrawing one changes no other score.
- A resubmission by hand is accepted exactly when it's from a planner who has seen the latest submission, the proposal is uncertified, and it makes sense. To make sense, it has no line that can't be read, names some sheet, revises or withdraws only sheets in the set, doesn't do both to one, adds only new ones, and leaves 1 to 500.
- That resubmission gives its revised and new sheets the new revision, clears the revised ones' marks, and removes the withdrawn ones. The other sheets stay as they were.
- An index is accepted exactly when it's from a planner, the proposal is uncertified, its preview is still true of the drawings, and it makes sense. To make sense, it has no line that can't be read, lists some sheet, lists every sheet that's called revised, has an answer for each sheet with no mark, or with the same mark and another title, that isn't called revised, changes something, and leaves at most 500. A refused index changes nothing.
- That index makes each sheet new, withdrawn, revised or unchanged as NOTES.md says, and gives each listed one its title and mark. It takes a submission number exactly when a sheet is new, withdrawn or revised. The changes that it saves, and puts in the history, are the ones that came with its preview.
- An index never changes a sheet's title and leaves a score on it firm, unless it comes with the answer "Unchanged" for that sheet and those two titles. That the page sends the answer that was pressed is only tested.
- A request to certify is accepted exactly when it's from a planner who has seen the latest change, the proposal is uncertified, its firm points reach the target, and none are doubtful. Such a planner can also reopen any certified proposal, and archive any proposal or put it back.
- Each of those changes, and an edit of the details, touches only its own part of one proposal, and saves one history entry that's true of it.
- A planner can open a proposal for someone, or hand one to them, only if they're an applicant whose account isn't disabled.
- A proposal opens with no scores and 1 to 500 sheets. That its case number is unused is checked on every call.

**Proved of what the server sends today:**
- The staff's board has every proposal, and an applicant's has all of their own and no others. Those that are archived are in the archive instead. An agenda has just that day's proposals that aren't archived.
- The staff and a proposal's applicant get its case file and history, and nobody else does. Each line of that history comes from one of the proposal's entries, and has that entry's time and author.
- Firm points are those of the scores whose sheets are all current, and the rest of what's been awarded is doubtful. Unreviewed points are the top steps of the criteria with no score.
- Each of the five statuses is sent just when the scores and the certificate call for it, and no proposal is called short of a target that the looks still due could reach.
- An uncertified proposal asks for one second look at each doubtful score, with its reviewer and changed sheets, one first look at each criterion with no score, and nothing else. Their points add up to its doubtful and its unreviewed points. A certified one asks for none. A case file marks the same scores as doubtful.
- Only a planner gets a preview of an index, and only on an uncertified proposal. The changes that come with it are just those that the index would make. Wording them for the screen is only tested.
- A proposal's last activity has the time and the author of its last history entry. For the staff alone, its last note takes that place if it's later and they can open it. That all of the staff can open every note is only tested.
- Adding a staff note changes nothing on an applicant's board or archive, or in anyone's case file, history, agenda or account details. On the staff's board and archive, it changes only last activity.
- An applicant who asks for notes always gets the same refusal. Someone else's case file or history is refused just as a missing one is. Neither this rule nor the one before covers how long a reply takes (src/privacy.stet).
- Only one function can look inside a saved staff note, and it never does for an applicant.

**Proved of the page:**
- It never chooses the label "Quiet" for a certified or archived proposal. Any other counts as quiet just when its last activity was 14 or more days before today. Working out those two days in the viewer's time zone, and putting the label on the quiet ones, are only tested.

**Only tested:**
- Everything else that the page does with those answers, including its figures and bars, grouping the looks by department, its buttons and the hearing display. So are the label "Not rescored", the wrapping of long text, and keeping a half-written note.
- That a field takes just the sheet whose number was typed (src/sheet_picker.tests), which revision the score form cites, and that the resubmission form's warning is what its save then does.
- That the hearing display shows none of a note, saved or not, through outages, Back and a lost session (src/notes.tests).
- That someone's own change doesn't stop their next action on that screen (src/own_changes.tests).
- The words and the order of the history, the words of each refusal, the names that people are given, the table of sheets, and a note's proposal, text, author and time.
- That a history entry has the time at which it was saved, that the last entry and the last note are the newest, and that reading, previewing or being refused leaves the last activity alone. Runs of steps are compared with a diary of who last saved something. The column's order and its search are tested too.
- The schedule's own numbers, and which department has each criterion.
- The name of each revision, the marks that superseded revisions had, and that a history line never gains a later mark.
- A preview's lists, its count, its questions, its warning of an old index and whose points it puts in doubt, and that the page saves the preview that it's showing.
- Reading a pasted sheet index and its marks, that valid new proposals and edits are accepted, and that their sheets and edited details are saved as entered.
- That a staff note shows in no mutation's reply to an applicant, and that someone else's proposal changes nothing else that they're sent.
- That a proposal's applicant is never on the staff.
- That data from before marks or last activity, or which today's rules would refuse, still opens, and can be edited (src/old_stores.tests).
- People acting at once, lost replies, crashes and restarts.
- Accounts, invitations and who may give out a role.

## Stet's parts

The page uses Stet's look, data_table, MultiSelect, dialog, tabs, menus, toasts, notices, tooltips, relative_time, avatar and icons. It leaves four that might have fitted. The applicant is chosen with a plain select, since combobox's SelectField edits an optional, and a proposal always has an applicant. The display's agenda isn't tabs, since a clicker's keys have to work wherever the focus is, and mustn't wrap round from the last item to the first. A half-written staff note isn't kept by drafts.Autosave, since that would store it on the device. An index's preview isn't a data_table, since paging or searching could hide a change or a question that the planner has to see.

## Putting it online
Stet's pages are experimental.

For a hosting service, run `stet release --verify --target x86_64-linux-gnu` and then `stet deploy docker`, which adds a Dockerfile and out/backup. Ship everything in out/, and give it these settings. `stet doc DEPLOY BACKUPS` has the rest.
- HOST=0.0.0.0 serves other machines, and PORT is 8080 by default. HOSTS lists the names that people call it by, separated by commas, such as notes.example.com or a router's nas.lan or nas.fritz.box. The server refuses any other, apart from an address or a local name such as localhost.
- STET_BEHIND_PROXY=https says that a proxy in front of it handles TLS. With no proxy, as on a local network, set it to `none`. Passwords and cookies then travel unencrypted.
- DATA is the folder that it saves in, which has to be on a disk that lasts. After the first start, set DATA_THERE=1, so that it won't start empty if that disk is missing. Back it up with `out/backup --from FOLDER --to NEW_FOLDER`, and never with cp.
- ADMIN_EMAIL and ADMIN_PASSWORD add an admin. Use an address that's yours, since its mail can reset the password. If no admin can sign in, a new address adds another.
- SMTP is the mail relay's HOST:PORT, and SMTP_LOGIN is user:password@HOST if it needs a login. MAIL_FROM is the sender's address, and SITE_URL is where a mail's links lead.
