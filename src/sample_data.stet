// Lets an admin fill an empty board with sample cases.
import calls
import time
import server/backend { Tx, User }
import ./samples/cases
import ./samples/story { Cast }
import ./state { State }

export mutation load(user: User, edit db: State, edit tx: Tx) {
  db.check_may_load_samples(user)
  for person in Cast.all { db.names.put(person.id(), person.full_name) }
  for sample in cases.all(time.date(tx.now)) {
    db.add_sample(sample.proposal, sample.history, sample.notes)
  }
}
