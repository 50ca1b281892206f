// Proves that a secret makes no difference to what's sent to those who mustn't know it, even by a
// count, an order or a refusal. Each function changes a secret, and compares the replies from
// before and after. Nothing calls this code.
import time
import server/backend { Staff, Tx, User }
import ./account
import ./board
import ./case_file
import ./hearing
import ./history
import ./notes
import ./roles { Role }
import ./state { State }
import ./texts { Message }

// This has every query that answers an applicant. Add a line for each new one.
pub fn note_changes_no_reply(
  edit db: State,
  edit tx: Tx,
  author: User,
  id: Text,
  text: Message,
  reader: User,
  asked: Text,
  are_archived: Bool,
) -> ProofOnly<Bool> fails nothing {
  claim result

  before = copy db
  notes.add(author, edit db, edit tx, id, text) catch _ { return proof_only(true) }
  me = agree(before, db, it => account.me(reader, it))
  rows = agree(before, db, it => board.rows(reader, it, are_archived))
  file = agree(before, db, it => case_file.get(reader, it, asked))
  lines = agree(before, db, it => history.lines(reader, it, asked))

  // A note is activity on the staff's boards.
  proof_only(me and (rows or reader.role >= Role.reviewer.rank()) and file and lines)
}

pub fn note_changes_only_activity(
  edit db: State,
  edit tx: Tx,
  author: User,
  id: Text,
  text: Message,
  reader: User,
  are_archived: Bool,
) -> ProofOnly<Bool> fails nothing {
  claim result

  before = copy db
  notes.add(author, edit db, edit tx, id, text) catch _ { return proof_only(true) }
  was = board.rows(reader, before, are_archived) catch _ { return proof_only(false) }
  now = board.rows(reader, db, are_archived) catch _ { return proof_only(false) }
  prove identical(
    board.rows_without_notes(reader, before, are_archived),
    board.rows_without_notes(reader, db, are_archived),
  )
  proof_only(board.differ_only_in_activity(now, was))
}

pub fn note_changes_no_agenda(
  edit db: State,
  edit tx: Tx,
  author: User,
  id: Text,
  text: Message,
  clerk: Staff,
  day: time.Date,
) -> ProofOnly<Bool> fails nothing {
  claim result

  before = copy db
  notes.add(author, edit db, edit tx, id, text) catch _ { return proof_only(true) }
  agree(before, db, it => hearing.agenda(clerk, it, day))
}

// An applicant who asks for the notes gets the same refusal, whatever is saved.
pub fn notes_are_refused_alike(
  one: State,
  other: State,
  reader: User,
  asked: Text,
) -> ProofOnly<Bool> fails nothing {
  claim result

  if reader.role >= Role.reviewer.rank() { return proof_only(true) }
  agree(one, other, it => notes.list(reader, it, asked))
}

// An applicant who guesses a case number can't tell whether it's in use, or what's in it.
pub fn hidden_proposals_are_refused_alike(
  one: State,
  other: State,
  reader: User,
  asked: Text,
) -> ProofOnly<Bool> fails nothing {
  claim result

  file = agree(one, other, it => case_file.get(reader, it, asked))
  lines = agree(one, other, it => history.lines(reader, it, asked))
  proof_only(one.is_visible(reader, asked) or other.is_visible(reader, asked) or (file and lines))
}

fn agree<T, E>(one: State, other: State, ask: fn(State) -> T fails E) -> ProofOnly<Bool> {
  (first, second) = (outcome(() => ask(one)), outcome(() => ask(other)))
  proof_only(identical(first, second))
}

type Outcome<T, E> = replied(T) | refused(E)

fn outcome<T, E>(ask: fn() -> T fails E) -> Outcome<T, E> {
  :replied(ask() catch refusal { return :refused(refusal) })
}
