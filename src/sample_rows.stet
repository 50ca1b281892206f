// Saves the sample cases. The claims and invariants here carry the rules' proofs through the loops.
part of state

// A sample case comes with its past, which is in other people's names.
pub data Sample { proposal: Proposal, history: List<Entry>, notes: List<Note> }
  where is_sound_sample(proposal)

fn is_sound_sample(proposal: Proposal) -> Bool {
  proposal.is_sample and (proposal.certificate is none or proposal.tally().is_ready())
}

pub fn State.add_samples(edit self, samples: [Sample]) {
  claim only_gains_samples(old @proposals, @proposals)
  claim only_samples_gain_entries(old @history, @history, @proposals)
  claim only_grows(old @history, @history) and only_grows(old @notes, @notes)

  for sample in samples {
    invariant only_gains_samples(old @proposals, @proposals)
    invariant only_samples_gain_entries(old @history, @history, @proposals)
    invariant only_grows(old @history, @history) and only_grows(old @notes, @notes)

    id = @next_case_number()
    @proposals.insert(id, sample.proposal)
    insert_all(edit @history, id, sample.history)
    insert_all(edit @notes, id, sample.notes.map(note => Private(notes_owner, note)))
  }
}

fn insert_all<T: store.Row + Owned + Copy>(
  edit table: store.Table<(Text, Int), T>,
  id: Str,
  rows: [T],
) {
  claim only_grows(old table, table)
  claim every key: (Text, Int) {
    key.0 == id or identical(table.row(key), (old table).row(key))
  }

  for number, row in rows { table.insert((id, number), row) }
}

spec fn only_grows<T: store.Row + Owned + Copy>(
  before: store.Table<(Text, Int), T>,
  after: store.Table<(Text, Int), T>,
) -> Bool {
  every key: (Text, Int) {
    before.row(key) is none or identical(after.row(key), before.row(key))
  }
}

spec fn only_gains_samples(
  before: store.Table<Text, Proposal>,
  after: store.Table<Text, Proposal>,
) -> Bool {
  every id: Text {
    identical(after.row(id), before.row(id))
      or (before.row(id) is none and after.row(id) is some(added) and is_sound_sample(added))
  }
}

spec fn only_samples_gain_entries(
  before: store.Table<(Text, Int), Entry>,
  after: store.Table<(Text, Int), Entry>,
  proposals: store.Table<Text, Proposal>,
) -> Bool {
  every key: (Text, Int) {
    identical(after.row(key), before.row(key)) or proposals.row(key.0)?.is_sample == true
  }
}
