# Notes

## Open questions
None.

## Rules that always hold
### Who may see and do what
| Person | Sees | Does |
|-|-|-|
| Visitor | The sign-in form | Joins, as an applicant |
| Applicant | The points schedule, and their own proposals with their scores, drawings and history | Nothing to a proposal |
| Reviewer | Every proposal, the staff notes, the worklist and the hearing display | Scores their own department's criteria, and writes staff notes |
| Planner | The same, and the list of people | Opens, edits, certifies, reopens and archives proposals, records resubmissions and indexes, writes staff notes, and invites and disables applicants |
| Admin | The same as a planner | All that a planner does. Also gives out roles and departments, and loads the sample cases |

### Scores
1. Only a reviewer in a criterion's department can give, change or withdraw its score, and only in their own name. The sample cases alone arrive with scores, and only an admin can load them, on an empty board.
2. Every score is a step of the points schedule, and cites at least one sheet.
3. A score that cites a superseded sheet is refused, and the board stays as it was.
4. A score is firm while every sheet that it cites is current. Otherwise it's doubtful.
5. A resubmission, by hand or from an index, puts in doubt the scores that cite a sheet it revises or withdraws, and no others. Nothing else puts a score in doubt.
6. A doubtful score never turns firm by itself. Its department has to score it again.
7. Nobody is given a proposal that carries a score of their own, firm or doubtful.

### Certification
8. A planner can certify a proposal exactly when its firm points reach the target and none are doubtful.
9. While a proposal is certified, nobody can change its scores, its drawings (with their marks and titles) or any of its details but its hearing date.

### Privacy and the record
10. An applicant sees only their own proposals.
11. An applicant never sees a staff note, and can't tell that there is one. The hearing display never shows any of one, saved or not.
12. Every change to a proposal is in its history, under the name of whoever made it, and a certificate is in the name of whoever gave it. No proposal, history entry or staff note is ever removed, and no entry or note is rewritten.

### Marks and indexes
13. A sheet never changes or loses its mark while a score that cites it stays firm.
14. A sheet that an index lists with a different mark is revised, whatever the planner says. One that has no mark yet only takes the index's once the planner has said whether it has changed.
15. The changes that an index saves are exactly those that its preview showed. If the drawings have changed in any way since the preview, it's refused.
16. A history line never gains a mark that was learned after it.
17. An index never changes a sheet's title and leaves its scores firm, unless a planner has said that it's unchanged.

### Last activity
18. The last activity that's shown really happened on that proposal, on that day, and was done by that person.
19. Reading, previewing or being refused never changes a proposal's last activity.
20. A certified or archived proposal is never labeled "Quiet".

### Naming sheets
21. A sheet's exact number, in either case, never names another sheet, unless that one is chosen from the list.

## Other rules that you'd notice
- Unreviewed points are the most that the criteria with no score could still earn. They don't stop certification.
- A doubtful score of zero doesn't stop certification either. While the proposal is certified, its scorecard and the hearing display label that score "Not rescored". After reopening it's "Doubtful" again, and back on the worklist.
- A certified proposal can still be archived, put back and given notes. For anything that's locked, a planner reopens it, with a reason that the applicant can read.
- Any planner may act on any proposal.
- "rev" is the architect's mark. A revision with no mark is shown by the submission that brought it, as "sub 3". Marks have no order, and 01 differs from 1.
- Once two revisions of a sheet share a mark, each is shown with its submission, as "rev B (sub 1)", in earlier history lines too.
- Sheets that were saved before marks came in have none, whatever their titles say. Nor has a sheet that's revised by hand, until an index gives it one.
- In an index, a sheet that isn't in the set is new. One that's left out is withdrawn if the index is the whole set, and otherwise stays. One with the same mark and title is unchanged, unless the planner calls it revised. Every listed sheet takes the index's title.
- The preview asks once about each sheet that has no mark yet, or keeps its mark under a title that differs at all, unless it's called revised. It does so whether or not a score cites the sheet. "Changed" revises it, and "Unchanged" only gives it the index's title and mark.
- An index that only gives titles or first marks takes no submission number. One that changes nothing can be previewed, so that a sheet can be called revised, but can't be saved.
- The preview warns of an old index whenever a sheet would go back to a mark that it had before, even if it has been withdrawn or revised by hand since.
- An answer is asked for again if, before the index is saved, its sheet is revised, or its saved or pasted title or mark changes. It counts again if the line is put back as it was.
- An index that takes no submission number doesn't stop a colleague who is naming sheets by hand.
- A score that's given during a preview doesn't stop the index being saved. The preview's list of points follows the scores as they come in.
- Nobody overwrites a score, records a resubmission or certifies from a screen that's out of date. They're told, and can try again. A change that they made on that screen never stops them, but one from their other tab or device counts as anyone else's.
- A reviewer cites the drawings as they were when they opened the proposal. To cite a sheet that has changed or arrived since, they have to say that they've checked it.
- A new or changed hearing date has to be in the years 2000 to 2099. One that has passed is flagged, and stops nothing.
- The hearing display stays on its proposal when the agenda changes. If that one is archived or postponed, it goes on to the next. It shows two of a score's sheets, changed ones first, and counts the rest. A long revision is wrapped there, and a very long one is set in smaller type. It cuts a very long name or address short so that every score fits, and every other screen wraps long text.
- A new sheet puts nothing in doubt. A sheet that's withdrawn and sent again is a new revision.
- A number that's left typed in a field counts as named, in the warning of points in doubt too. So does a chip that's being corrected, until the correction is entered.
- A resubmission can't be undone. If a sheet was named by mistake, its reviewers confirm their scores.
- A set has 1 to 500 sheets. A sheet number has up to 12 letters, digits, hyphens and dots, with at least one digit, and is saved in capitals.
- In a field that takes sheets, Enter takes the first row of the list. That's the typed number itself, even if it's already named or isn't in the set, since it may be a withdrawn sheet's. So "101" finds A-101, which then has to be chosen. After other words it's the first match, and in an empty field it names nothing.
- A reviewer has one department. If they move or leave their scores stand, and anyone in the department can change them. Planners and admins can't score.
- A half-written staff note waits in its own proposal's field, with no notice, until it's added or the page is reloaded or closed. It isn't stored on the device.
- A notice about typing that may not have been saved quotes it, so on the hearing display it's held back. The display only says "Close the display to read a message", and the notice is shown once it's closed.
- The applicant can read each reviewer's name and finding.
- A proposal has one applicant. While it's theirs, they can't be put on the staff or have their invitation withdrawn.
- A disabled applicant can't be given a proposal, new or old. One that's already theirs can still be edited.
- What was saved before a rule came in still opens, and is only held to that rule when it's changed.
- Case numbers run in order, so an applicant can tell how many proposals came before theirs.
- "Short of target" means that full marks at every first and second look that's due wouldn't reach it. While any points are doubtful, the status is "Points in doubt" instead.
- A certified proposal is on no worklist. Archiving a proposal takes it off the board, the worklists and the agenda, and changes nothing else.
- The board and the archive show the day of each proposal's last activity, and who did it. That's the latest line of its history or, for the staff alone, its latest staff note if that's later. The column sorts by the exact time.
- A proposal is "Quiet" once that day is 14 or more days before today, both by the viewer's calendar. The label isn't a status, and stops nothing. An applicant's leaves notes out, so they may see it where the staff don't.
- An edit that changes nothing isn't activity. Giving the same score again is, since the score takes the new date and the history gains a line.
- The board's search finds the day and the name in that column, and the word "Quiet".
