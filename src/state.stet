// What the server saves, and the rules that every change has to follow. Rows are held in memory,
// and each change is synced to a log on disk before the reply is sent.
part access
part rules
part sample_rows

import calls
import server/backend { Tx, User }
import server/members
import server/private_rows { Private }
import server/saved_state
import server/store
import ../share/schedule { Criterion, Department }
import ./event { Entry, Event }
import ./proposal { Details, Proposal }
import ./roles { Role }
import ./score { Score }
import ./texts { Message }

pub type UserName = Text
  where not it.is_blank() and it.char_count() <= 100, "Enter a name of up to 100 characters."

pub data Note { author_id: Text, at: Moment, text: Message }

// The staff own every note together.
const notes_owner = "staff"

// Other modules can read the tables that aren't `pub` only through access.stet.
pub type State {
  // By user id. These are shown to others, and email addresses aren't.
  pub names: store.Table<Text, UserName> = store.Table(),
  pub departments: store.Table<Text, Department> = store.Table(),  // by a reviewer's user id
  proposals: store.Table<Text, Proposal> = store.Table(),  // by case number
  history: store.Table<(Text, Int), Entry> = store.Table(),  // by case number, and then from 0
  notes: store.Table<(Text, Int), Private<Note>> = store.Table(),  // likewise
}

pub State is store.Tables

pub const database = saved_state.Database<State>.new()

// Users sign in with an email address that they've shown is theirs. Their session is in a cookie.
pub const store_options: saved_state.Options = saved_state.Options {
  members: members.Options {
    token_transport: :cookie,
    names: :confirmed_emails,
    top_role: Role.admin.rank(),  // so that an admin who leaves can be removed by another
  },
}

pub State is saved_state.Stored {
  keeps_members = true
  keeps_jobs = true
  staff_role = Role.reviewer.rank()  // The lowest rank for an export that takes `Staff`.

  // This runs after every change, whichever mutation, job or sign-up made it. If a rule is broken,
  // nothing is saved. A rule with `proved require` is also proved for every mutation.
  fn rules(before: State, after: State, edit tx: saved_state.Tx) {
    // A new table won't compile until it's listed here, as a reminder to give it rules.
    State { names: _, departments: _, proposals: _, history: _, notes: _ } = after

    kept_names =
      tx.keeps_rule("only a planner sets someone else's name", names_set_rightly(before, after, tx))
    proved require kept_names
    kept_appointments =
      tx.keeps_rule("only an admin sets a department", departments_set_by_admin(before, after, tx))
    proved require kept_appointments

    kept_proposals =
      tx.keeps_rule("no proposal is ever removed", no_proposal_removed(before, after))
    proved require kept_proposals

    kept_planning = tx.keeps_rule(
      "only a planner opens a proposal, or changes more than its scores",
      only_planners_plan(before, after, tx),
    )
    proved require kept_planning

    kept_hearings = tx.keeps_rule(
      "a new or changed hearing date is in the years 2000 to 2099",
      new_hearings_are_plausible(before, after, tx),
    )
    proved require kept_hearings

    kept_departments = tx.keeps_rule(
      "reviewers score only their department's criteria, in their own name",
      departments_score_their_own(before, after, tx),
    )
    proved require kept_departments

    kept_sound_scores = tx.keeps_rule(
      "a new score is on the schedule, and cites current sheets",
      new_scores_are_sound(before, after, tx),
    )
    proved require kept_sound_scores

    kept_doubts =
      tx.keeps_rule("a doubtful score never turns firm by itself", doubts_last(before, after))
    proved require kept_doubts

    kept_named_sheets = tx.keeps_rule(
      "a firm score turns doubtful just when a resubmission names a sheet that it cites",
      doubts_follow_named_sheets(before, after),
    )
    proved require kept_named_sheets

    kept_marks = tx.keeps_rule(
      "a sheet keeps its mark while a score that cites it stays firm",
      firm_scores_keep_their_marks(before, after),
    )
    proved require kept_marks

    kept_arms_length = tx.keeps_rule(
      "nobody is given a proposal that carries a score of their own",
      new_applicants_have_no_score(before, after),
    )
    proved require kept_arms_length

    kept_recorded = tx.keeps_rule(
      "each change to a proposal is in its history",
      changes_are_recorded(before, after, tx),
    )
    proved require kept_recorded

    kept_history = tx.keeps_rule("the history is never rewritten", history_is_fixed(before, after))
    proved require kept_history

    kept_authors = tx.keeps_rule(
      "nobody writes in the history under another's name",
      entries_name_their_author(before, after, tx),
    )
    proved require kept_authors

    kept_earned = tx.keeps_rule(
      "a certificate takes enough firm points, and no doubtful ones",
      certificates_are_earned(before, after),
    )
    proved require kept_earned

    kept_signed = tx.keeps_rule(
      "a planner certifies in their own name",
      certificates_name_their_planner(before, after, tx),
    )
    proved require kept_signed

    kept_locked = tx.keeps_rule("a certified proposal is locked", certified_stay_put(before, after))
    proved require kept_locked

    kept_editions = tx.keeps_rule(
      "each change to the drawings makes earlier previews out of date",
      editions_advance(before, after),
    )
    proved require kept_editions

    kept_notes = tx.keeps_rule(
      "only the staff add notes, and nobody rewrites one",
      notes_are_added_by_staff(before, after, tx),
    )
    proved require kept_notes
  }
}

pub fn State.name_of(self, user_id: Str) -> Text { @names.get(user_id) else "" }

// No proposal is ever removed, so this number hasn't been used.
fn State.next_case_number(self) -> Text { "DP-{(@proposals.size() + 1).zero_pad(4)}" }

// Returns its case number.
pub fn State.add_proposal(edit self, take proposal: Proposal, take opening: Entry) -> Text {
  id = @next_case_number()
  @proposals.insert(id, proposal)
  @add_entry(id, opening)
  id
}

// Saves a proposal, and adds what the caller has just done to its history.
pub fn State.record(edit self, tx: Tx, id: Str, take proposal: Proposal, take event: Event) {
  @proposals.put(id, proposal)
  @add_entry(id, Entry { at: tx.now, user_id: tx.user_id, event })
}

// Since `before`, this one proposal has been saved, and its history has gained this one event.
pub spec fn State.has_recorded(
  self,
  before: State,
  id: Text,
  proposal: Proposal,
  event: Event,
) -> Bool {
  place = (id, before.history.count_in(:under(id)))
  identical(@proposals.row(id), some(proposal))
    and identical(@history.row(place)?.event, some(event))
    and @proposals.differs_only_at(before.proposals, id)
    and @history.differs_only_at(before.history, place)
}

fn State.add_entry(edit self, id: Str, take entry: Entry) {
  @history.insert((id, @history.count_under(id)), entry)
}

pub fn State.add_note(edit self, id: Str, take note: Note) {
  @notes.insert((id, @notes.count_under(id)), Private(notes_owner, note))
}
