# Reviews

The four bugs below have since been fixed. The owner has settled the questions: an index now asks about a sheet whose title changes under the same mark, and README.md gives the rest as limits.

## January 8, 2027, at 9b9d9b2

I ran the built server, and used it from Chromium and by direct calls. I tried the sheet fields by key and by mouse, forms that are out of date, reloaded or on a slow line, and odd indexes. I sorted 40 rows by last activity, and looked at the board in six time zones and at 20 widths from 320 to 1280 pixels. I also tried a stranger, an applicant's open page during a staff note, a repeated call, 30 races of a certificate with a resubmission, a kill and restart, a store cut short, and 500 sheets through 60 indexes. The three bugs are all in the page.

### Bugs, worst first

**1. Typing a sheet's exact number and pressing Enter can name another sheet.**
- **Input:** Open a proposal with a target of 40 and the sheets `A-201 Homes Rev A`, `FP-101 Sprinklers Rev A`, `L-101 Planting Rev A` and `P-101 Plumbing and cistern Rev A`. Score affordable homes 20 on A-201, open space 15 on L-101, and stormwater 5 on P-101. As a planner, press **Record resubmission**, type `P-101` in "Revised sheets", press Enter, and press **Record it**.
- **Right answer:** P-101 is revised, stormwater's 5 points are doubtful, and the proposal can't be certified. The spec puts in doubt the points on the sheets that the planner names, and typing `P-101` and then Tab or a comma does name P-101.
- **What it did:** The field took FP-101, and the form said that no firm score rests on it. The history has "Revised: FP-101", which can't be undone. All 40 points stayed firm, and I certified the proposal. The only sign is the extra letter in the list and the chip.
- **Elsewhere:** A reviewer who enters `P-101` this way cites FP-101, and the score stays firm when P-101 is revised. The index form's "revised without a new mark" field takes FP-101 too. Titles do it as well: `A-101` revised `A-100 Key to A-101`, and in a set of `1 Level 2 plan`, `2 Planting` and `3 Homes`, entering `2` under "Withdrawn sheets" withdrew sheet 1.

**2. The resubmission form says that no points are at stake, and then puts some in doubt.**
- **Input:** Tree cover has 10 firm points on L-101. Press **Record resubmission**, type `L-101` in "Revised sheets", and go straight to **Record it** with the mouse.
- **Right answer:** Before the save, which can't be undone, the form says that 10 points will be put in doubt. A number that's left typed counts as named.
- **What it did:** Until the click, it said "No firm score rests on the sheets named so far." That one click recorded "submission 2, which put 10 points in doubt".

**3. A planner's own resubmission makes her next Certify or Archive fail.**
- **Input:** A proposal has 40 firm points against a target of 40, and none rest on C-101. With nobody else doing anything, a planner records C-101 as revised, by hand. She stays on the screen, and presses **Certify** and **Certify it**.
- **Right answer:** It's certified, by the spec and rule 8, since her screen is up to date. It is if she records the same change from an index.
- **What it did:** Each time, it said "That wasn't saved, because this has changed since you opened it", and a second try worked. **Archive** is refused in the same way.

### For the owner to decide
README.md or NOTES.md names each of these gaps. I tried them, and each could hurt someone.

- **A paper-size column hides real revisions.** With `A-201⇥Homes Rev A⇥A1` saved, an index with `A-201⇥Homes Rev B⇥A1` only retitles the sheet, since A1 is read as its mark. Its 20 points stayed firm, and the proposal stayed "Ready to certify". Should a line that seems to have two marks be refused?
- **Row numbers replace sheet numbers that are all digits.** A new proposal with `1⇥101⇥Site plan` and `2⇥201⇥Homes` opens with sheets 1 and 2, with no warning. Should the planner be asked?
- **A reviewer who reads an old print isn't warned** if they open the proposal after its resubmission. Their score cites the new revision, and is firm. Should they have to confirm any sheet that has ever been revised?
- **Putting a fast server clock right leaves the wrong last activity.** In a scene, Max wrote a note while the clock said January 25. It was set back to January 5, and June scored. The planner's board still showed January 25 and Max. Should the order of saving decide?

## January 8, 2027, a second review, at 59dedc1

I ran the built server, and looked where the review above hadn't, from Chromium and by direct calls. I tried joining, invitations, a demotion or a disabled account under an open page, two admins disabling each other, two planners editing at once, and handing a proposal over. I tried the hearing display through a changing agenda and a restart, and staff notes on a slow or dead line. I also tried odd addresses and floor areas, 3,500 index lines with odd spaces, ten scores that each cite 500 sheets, and a board of 1,500 proposals. No screen at those sizes took over a second. I couldn't try README.md's Docker and backup steps, since this machine lacks the tool that `stet deploy` needs.

I found one new bug. The code hasn't changed, so the three above are still open.

### Bugs, worst first

**1. A staff note that fails to send is shown on the hearing display.**
- **Input:** As a planner, go to **Hearings**, press **Open display**, close the display, and follow the link to a proposal. Under **Staff notes**, type "The applicant has misled us before." Stop the server, press **Add note**, and press the browser's Back twice, to return to the display. Start the server a minute later.
- **Right answer:** The display shows none of the note. Rule 11 says that it never shows one, and the note's own form says "The applicant and the hearing room never see these."
- **What it did:** The display came up by itself, with this over its scores: "This page has changed, and your text may not have been saved. You had typed: “The applicant has misled us before.”"
- **Elsewhere:** Taking the browser offline does the same as stopping the server, and two minutes later the note was still on the display. So does pressing **Hearings** in place of Back: the note is quoted there, and stays through **Open display**. It didn't show after an outage of 20 seconds or less, or when the planner stayed on the proposal until the save had failed.

**Another case of the first review's bug 1.** In a set of `A-1`, `A-2` and `A-10`, type `A-1` and press Enter in "Revised sheets", and then do so again. Only A-1 was named, but the history has "Revised: A-1, A-10", and the 20 points on A-10 became doubtful.

### For the owner to decide

- **Renumbering leaves a score firm on the wrong drawing.** Tree cover has 10 points on `L-101 Planting Rev A`. The architect inserts a sheet, so the next index has `L-101 Lighting Rev A` and `L-102 Planting Rev A`. As NOTES.md says, L-101 is only retitled, and the preview lists that but puts no points in doubt. A later `L-102 Planting Rev B` put none in doubt either, and I certified the proposal. Should the planner be asked about a cited sheet whose title changes?
- **Every admin who is added by ADMIN_EMAIL is called "Admin", and no name can be changed once its account is in use.** I added a second, as README.md describes. One certified a proposal, and the other reopened and certified it. All three history lines say "Admin", so a reader can't tell whose certificate it is. Should an admin have to give a name?
