// What the hearing room's display shows. The public is in the room, so this sends only case files,
// which have no staff notes.
import time
import server/backend { Staff, User }
import ./case_file { CaseFile }
import ./roles { Role }
import ./state { State }

export query agenda(staff: Staff, db: State, day: time.Date) -> List<CaseFile> {
  claim succeeds
  claim if succeeds {
    every file in result {
      file.is_true_to(db) and file.details.hearing == day and not file.is_archived
    }
  }

  claim if succeeds and staff.role >= Role.reviewer.rank() {
    every id: Text {
      if db.saved(id) is some(due) and due.details.hearing == day and not due.is_archived {
        any file in result { file.id == id }
      }
    }
  }

  user = User.of_staff(staff)
  db.proposals_for(user)
    .filter(((_, proposal)) => proposal.details.hearing == day and not proposal.is_archived)
    .map(((id, _)) => CaseFile(db, user, id))
}
