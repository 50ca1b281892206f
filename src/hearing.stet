// What the hearing room's display shows. The public is in the room, so this sends only case files,
// which have no staff notes.
import time
import server/backend { Staff, User }
import ./case_file { CaseFile }
import ./state { State }

export query agenda(staff: Staff, db: State, day: time.Date) -> List<CaseFile> {
  user = User.of_staff(staff)
  db.proposals_for(user)
    .filter(((_, proposal)) => proposal.details.hearing == day and not proposal.is_archived)
    .map(((id, _)) => CaseFile(db, user, id))
}
