// Notes that the staff leave for each other on a proposal. They have their own table and their own
// query, and add nothing to its history or version, so an applicant can't tell that there are any.
// The latest one's time and author also count as activity, on the staff's boards alone.
import server/backend { Tx, User }
import ./state { Note, State }
import ./texts { Message }

pub data ListedNote { key number: Int, author: Text, at: Moment, text: Text }

// The newest comes first.
export query list(user: User, db: State, id: Text) -> List<ListedNote> {
  claim succeeds == (state.is_staff(user) and db.saved(id) is not none)

  var listed = List<ListedNote>()
  for number, note in db.notes_for(user, id) {
    listed.push(ListedNote {
      number,
      author: db.name_of(note.author_id),
      at: note.at,
      text: note.text,
    })
  }

  listed.reversed()
}

export mutation add(user: User, edit db: State, edit tx: Tx, id: Text, text: Message) {
  claim succeeds == (state.is_staff(user) and old db.saved(id) is not none)

  db.check_may_use_notes(user, id)
  db.add_note(id, Note { author_id: user.id, at: tx.now, text })
}
