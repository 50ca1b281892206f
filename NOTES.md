# Notes

## Open questions
None.

## Rules that always hold
### Who may see and do what
| Person | Sees | Does |
|-|-|-|
| Visitor | The sign-in form | Joins, as an applicant |
| Applicant | The points schedule, and their own proposals with their scores, drawings and history, including each reviewer's name and finding | Nothing to a proposal |
| Reviewer | Every proposal, the staff notes, the worklist and the hearing display | Scores their one department's criteria, and writes staff notes |
| Planner | The same, and the list of people | Opens, edits, certifies, reopens and archives any proposal, records resubmissions and indexes, writes staff notes, and invites and disables applicants. Can't score |
| Admin | The same as a planner | All that a planner does. Also gives out roles and departments, and loads the sample cases |

### Scores
1. Only a reviewer in a criterion's department can give, change or withdraw its score, and only in their own name. The sample cases alone arrive with scores, and only an admin can load them, on an empty board.
2. Every score is a step of the points schedule, and cites at least one sheet. One that cites a superseded sheet is refused, and the board stays as it was.
3. A score is firm while every sheet that it cites is current. It turns doubtful just when a resubmission, by hand or from an index, revises or withdraws one of them.
4. A doubtful score never turns firm by itself, even if a withdrawn sheet is sent again, since that's a new revision. Its department has to score it again.
5. Nobody is given a proposal that carries a score of their own, firm or doubtful.

### Certification
6. A planner can certify a proposal exactly when its firm points reach the target and none are doubtful.
7. While a proposal is certified, nobody can change its scores, its drawings (with their marks and titles) or any of its details but its hearing date.

### Privacy and the record
8. An applicant sees only their own proposals.
9. An applicant never sees a staff note, and can't tell that there is one. The hearing display never shows any of one, saved or not.
10. Every change to a proposal is in its history, under the name of whoever made it, and a certificate is in the name of whoever gave it.
11. No proposal, history entry or staff note is ever removed, and no entry or note is rewritten. A history line never gains a mark that was learned after it.

### Sheets and indexes
12. A sheet's exact number, in either case, never names another sheet, unless that one is chosen from the list.
13. A sheet never changes or loses its mark while a score that cites it stays firm. One that an index lists with a different mark is revised, whatever the planner says.
14. An index never gives a sheet its first mark until the planner has said whether the sheet has changed. Nor does it change a sheet's title and leave its scores firm, unless the planner has said that it's unchanged.
15. The changes that an index saves are exactly those that its preview showed. If the drawings have changed in any way since the preview, it's refused.

### Last activity
16. The last activity that's shown really happened on that proposal, on that day, and was done by that person. Reading, previewing or being refused never changes it.
17. A certified or archived proposal is never labeled "Quiet".

## Other rules that you'd notice
### Points and status
- Unreviewed points are the most that the criteria with no score could still earn. Neither they nor a doubtful score of zero stop certification. While the proposal is certified, its scorecard and the hearing display label that zero "Not rescored". After reopening it's "Doubtful" again, and back on the worklist.
- "Short of target" means that full marks at every first and second look that's due wouldn't reach it. While any points are doubtful, the status is "Points in doubt" instead.
- A certified proposal is on no worklist. To unlock it, a planner reopens it, with a reason that the applicant can read.
- Any proposal, even a certified one, can be given notes, archived and put back. Archiving only takes it off the board, the worklists and the agenda.
- A hearing date that has passed is flagged, and stops nothing.

### Sheets and revisions
- A revision is shown by its mark, as "rev B", or if it has none by the submission that brought it, as "sub 3". Once two revisions of a sheet share a mark, each is shown with both, as "rev B (sub 1)", in earlier history lines too.
- A sheet that's revised by hand has no mark until an index gives it one. Nor has one that was saved before marks came in, whatever its title says.
- A resubmission can't be undone. If a sheet was named by mistake, its reviewers confirm their scores.
- In a field that takes sheets, Enter takes the first row of the list. That's the typed number itself, even if it's already named or isn't in the set, since it may be a withdrawn sheet's. So "101" finds A-101, which then has to be chosen. After other words it's the first match, and in an empty field it names nothing.
- A number that's left typed in such a field counts as named, in the warning of points in doubt too. So does a chip that's being corrected, until the correction is entered.

### Indexes
- A listed sheet that isn't in the set is new, and one with the same mark and title is unchanged unless the planner calls it revised. Every listed sheet takes the index's title and mark. A sheet that's left out is withdrawn if the index is the whole set, and otherwise stays.
- When the preview asks about a sheet, "Changed" revises it, and "Unchanged" doesn't. It asks once, however slightly the title differs, and whether or not a score cites the sheet. It doesn't ask about one that's called revised.
- An answer is asked for again if, before the index is saved, its sheet is revised, or its saved or pasted title or mark changes. It counts again if the line is put back as it was.
- An index that only gives titles or first marks takes no submission number. One that changes nothing can be previewed, so that a sheet can be called revised, but can't be saved.
- The preview warns of an old index whenever a sheet would go back to a mark that it had before, even if it has been withdrawn or revised by hand since.

### Screens that are out of date
- Nobody overwrites a score, records a resubmission or certifies from a screen that's out of date. They're told, and can try again. A change that they made on that screen never stops them, but one from their other tab or device counts as anyone else's.
- Only another submission stops a resubmission by hand, and only a change to the drawings stops an index. Meanwhile, the preview's list of points follows the scores as they come in.
- A reviewer cites the drawings as they were when they opened the proposal. To cite a sheet that has changed or arrived since, they have to say that they've checked it.

### Last activity
- The board and the archive show the day of a proposal's last activity, and who did it. That's the latest line of its history or, for the staff alone, its latest staff note if that's later. An edit that changes nothing adds no line, but giving the same score again does, and the score takes the new date.
- A proposal is "Quiet" once that day is 14 or more days before today, both by the viewer's calendar. The label isn't a status, and stops nothing. An applicant may see it where the staff don't.
- That column sorts by the exact time, and the search finds its day, its name and the word "Quiet".

### The hearing display and staff notes
- The display stays on its proposal when the agenda changes. If that one is archived or postponed, it goes on to the next.
- It shows two of a score's sheets, changed ones first, and counts the rest. A long revision is wrapped there, and a very long one is set in smaller type. It cuts a very long name or address short so that every score fits, and every other screen wraps long text.
- A half-written staff note waits in its own proposal's field, with no notice, until it's added or the page is reloaded or closed. It isn't stored on the device.
- A notice about typing that may not have been saved quotes it, so the display holds it back until it's closed, and only says "Close the display to read a message."

### People and old data
- If a reviewer moves or leaves, their scores stand, and anyone in the department can change them.
- A proposal has one applicant. While it's theirs, they can't be put on the staff or have their invitation withdrawn. If they're disabled it can still be edited, but they can't be given another, new or old.
- What was saved before a rule came in still opens, and is only held to that rule when it's changed.
