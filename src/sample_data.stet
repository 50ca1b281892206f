// Lets an admin fill an empty board with sample cases.
import time
import server/backend { After, Now, Staff, Tx, User }
import ./samples/cases
import ./samples/story { Cast, Story }
import ./state { Sample, State }

// The cases are built before the transaction, so that the rules' proofs needn't follow each story.
export mutation load(_: Staff, now: Now) -> After<Samples, ()> {
  After(Samples { samples: cases.all(time.date(now)) })
}

data Samples { samples: List<Sample> }

Samples is backend.Change {
  fn save(self, staff: Staff, edit db: State, edit _tx: Tx) {
    db.check_may_load_samples(User.of_staff(staff))
    for person in Cast.all { db.names.put(person.id(), person.full_name) }
    db.add_samples(@samples)
  }
}
