// The last thing that was done to a proposal. It's never saved, but read from the history and the
// staff notes, so only what was saved in those can count.
import server/backend { User }
import ./state { State }

pub data Activity { at: Moment, who: Text }

// This is all that an applicant is told, since they mustn't be able to tell that there's a note.
pub fn last_change(db: State, user: User, id: Text) -> Activity {
  claim result.is_last_change(db, id)

  (at, user_id) = db.last_change_for(user, id) else panic("a listed proposal has a history")
  Activity { at, who: db.name_of(user_id) }
}

pub fn Activity.or_later_note(self, db: State, user: User, id: Text) -> Activity {
  claim if @is_last_change(db, id) { result.is_latest(db, user, id) }

  note = db.last_note_for(user, id) else return self
  if note.at > @at { Activity { at: note.at, who: db.name_of(note.author_id) } } else { self }
}

pub spec fn Activity.is_last_change(self, db: State, id: Text) -> Bool {
  db.last_entry(id) is some(entry) and @at == entry.at and @who == db.name_of(entry.user_id)
}

// It has the time and the author of the last entry or of the last note, and neither is later.
pub spec fn Activity.is_latest(self, db: State, user: User, id: Text) -> Bool {
  entry = db.last_entry(id) else return false
  is_entry = @is_last_change(db, id)
  if not state.is_staff(user) { return is_entry }
  note = db.last_note(user, id) else return is_entry
  is_note = @at == note.at and @who == db.name_of(note.author_id)
  (is_entry or is_note) and @at >= entry.at and @at >= note.at
}
