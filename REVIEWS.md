# Reviews

## January 8, 2027, at 9b9d9b2

I ran the built server, and used it from Chromium and by direct calls. I tried the sheet fields by key and by mouse, forms that are out of date, reloaded or on a slow line, and odd indexes. I sorted 40 rows by last activity, and looked at the board in six time zones and at 20 widths from 320 to 1280 pixels. I also tried a stranger, an applicant's open page during a staff note, a repeated call, 30 races of a certificate with a resubmission, a kill and restart, a store cut short, and 500 sheets through 60 indexes. The three bugs are all in the page.

### Bugs, worst first

**1. Typing a sheet's exact number and pressing Enter can name another sheet.**
- **Input:** Open a proposal with a target of 40 and the sheets `A-201 Homes Rev A`, `FP-101 Sprinklers Rev A`, `L-101 Planting Rev A` and `P-101 Plumbing and cistern Rev A`. Score affordable homes 20 on A-201, open space 15 on L-101, and stormwater 5 on P-101. As a planner, press **Record resubmission**, type `P-101` in "Revised sheets", press Enter, and press **Record it**.
- **Right answer:** P-101 is revised, stormwater's 5 points are doubtful, and the proposal can't be certified. The spec puts in doubt the points on the sheets that the planner names, and typing `P-101` and then Tab or a comma does name P-101.
- **What it did:** The field took FP-101, and the form said that no firm score rests on it. The history has "Revised: FP-101", which can't be undone. All 40 points stayed firm, and I certified the proposal. The only sign is the extra letter in the list and the chip.
- **Elsewhere:** A reviewer who enters `P-101` this way cites FP-101, and the score stays firm when P-101 is revised. The index form's "revised without a new mark" field takes FP-101 too. Titles do it as well: `A-101` revised `A-100 Key to A-101`, and in a set of `1 Level 2 plan`, `2 Planting` and `3 Homes`, entering `2` under "Withdrawn sheets" withdrew sheet 1.

**2. The resubmission form says that no points are at stake, and then puts some in doubt.**
- **Input:** Tree cover has 10 firm points on L-101. Press **Record resubmission**, type `L-101` in "Revised sheets", and go straight to **Record it** with the mouse.
- **Right answer:** Before the save, which can't be undone, the form says that 10 points will be put in doubt. A number that's left typed counts as named.
- **What it did:** Until the click, it said "No firm score rests on the sheets named so far." That one click recorded "submission 2, which put 10 points in doubt".

**3. A planner's own resubmission makes her next Certify or Archive fail.**
- **Input:** A proposal has 40 firm points against a target of 40, and none rest on C-101. With nobody else doing anything, a planner records C-101 as revised, by hand. She stays on the screen, and presses **Certify** and **Certify it**.
- **Right answer:** It's certified, by the spec and rule 8, since her screen is up to date. It is if she records the same change from an index.
- **What it did:** Each time, it said "That wasn't saved, because this has changed since you opened it", and a second try worked. **Archive** is refused in the same way.

### For the owner to decide
README.md or NOTES.md names each of these gaps. I tried them, and each could hurt someone.

- **A paper-size column hides real revisions.** With `A-201⇥Homes Rev A⇥A1` saved, an index with `A-201⇥Homes Rev B⇥A1` only retitles the sheet, since A1 is read as its mark. Its 20 points stayed firm, and the proposal stayed "Ready to certify". Should a line that seems to have two marks be refused?
- **Row numbers replace sheet numbers that are all digits.** A new proposal with `1⇥101⇥Site plan` and `2⇥201⇥Homes` opens with sheets 1 and 2, with no warning. Should the planner be asked?
- **A reviewer who reads an old print isn't warned** if they open the proposal after its resubmission. Their score cites the new revision, and is firm. Should they have to confirm any sheet that has ever been revised?
- **Putting a fast server clock right leaves the wrong last activity.** In a scene, Max wrote a note while the clock said January 25. It was set back to January 5, and June scored. The planner's board still showed January 25 and Max. Should the order of saving decide?
