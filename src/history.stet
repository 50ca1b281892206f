// A proposal's history, in words. Its applicant may read all of this.
import zone
import extra/text_order
import server/backend { User }
import ../share/marks { Revision }
import ./differences
import ./drawings { Changes, Drawings }
import ./event { Entry, Event }
import ./proposal { Details }
import ./state { State }

// `action` carries on the sentence that begins with `who`.
pub data HistoryLine { key number: Int, at: Moment, who: Text, action: Text, detail: Text }

// The newest comes first.
export query lines(user: User, db: State, id: Text) -> List<HistoryLine> {
  claim succeeds == db.is_visible(user, id)
  claim if succeeds { result.size == db.version(id) }

  // Nobody is told of what was done to another proposal, or that the wrong person did it.
  claim if succeeds {
    every line in result {
      db.entry((id, line.number)) is some(entry)
        and db.saved(id) is some(proposal)
        and line.is_true_to(db, entry, proposal.drawings)
    }
  }

  drawings = db.proposal_for(user, id).drawings
  var history = List<HistoryLine>()
  for (key, entry) in db.history_for(user, id) {
    history.push(HistoryLine {
      number: key.1,
      at: entry.at,
      who: db.name_of(entry.user_id),
      action: action_of(entry.event),
      detail: detail_of(entry.event, drawings),
    })
  }

  history.reversed()
}

spec fn HistoryLine.is_true_to(self, db: State, entry: Entry, drawings: Drawings) -> Bool {
  @at == entry.at
    and @who == db.name_of(entry.user_id)
    and @action == action_of(entry.event)
    and @detail == detail_of(entry.event, drawings)
}

fn action_of(event: Event) -> Text {
  match event {
    :opened(sheet_count) => "opened the proposal with {sheet_count.with_noun("sheet", "sheets")}"
    :amended(_, _) => "edited the details"
    :scored(criterion, score) => "gave {score.points} points for {criterion.title}"
    :unscored(criterion) => "withdrew the score for {criterion.title}"
    :resubmitted(submission, _, points) =>
      "recorded submission {submission}, which put {points} points in doubt"
    :indexed(some(submission), _, points) =>
      "recorded submission {submission} from an index, which put {points} points in doubt"
    :indexed(none, _, _) => "recorded an index that only gave titles or first marks"
    :certified(points, target) =>
      "certified the proposal, with {points} points against a target of {target}"
    :reopened(_) => "reopened the proposal"
    :archived => "archived the proposal"
    :restored => "put the proposal back on the board"
  }
}

// Every mark comes from the event. The drawings only say which marks two revisions have shared.
fn detail_of(event: Event, drawings: Drawings) -> Text {
  match event {
    :amended(was, now) => amendments(was, now).join(" ")
    :scored(_, score) => {
      cited = score.citations.map(it => {
        revision = Revision { submission: it.revision, mark: score.marks_then.get(it.sheet) }
        "{it.sheet} {revision.name(drawings.marks_of(it.sheet))}"
      })

      Text("Relied on {cited.join(", ")}. {score.finding}".trim())
    }
    :resubmitted(_, changes, _) => changed_sheets(changes).join(" ")
    :indexed(_, found, _) => differences.sections(found, drawings)
      .map(it => "{it.label}: {it.sheets.join(", ")}.")
      .join(" ")
    :reopened(reason) => reason
    else => ""
  }
}

// An earlier applicant isn't named, since the present one reads this.
fn amendments(was: Details, now: Details) -> List<Text> {
  var sentences = List<Text>()
  if was.name != now.name { sentences.push("It was called {was.name}.") }
  if was.address != now.address { sentences.push("Its address was {was.address}.") }
  if was.summary != now.summary { sentences.push("The summary changed.") }
  if was.applicant_id != now.applicant_id { sentences.push("The applicant changed.") }
  if was.floor_area != now.floor_area {
    sentences.push(
      "The base area went from {was.floor_area.with_commas()} to {now.floor_area.with_commas()} sq ft."
    )
  }

  if was.bonus != now.bonus {
    sentences.push("The target went from {was.bonus.target} to {now.bonus.target} points.")
  }

  if was.hearing != now.hearing {
    sentences.push("The hearing moved to {zone.format("%b %-d, %Y", now.hearing.start_of_day())}.")
  }

  sentences
}

fn changed_sheets(changes: Changes) -> List<Text> {
  [
    sheet_list("Revised", changes.revised.keys()),
    sheet_list("Withdrawn", changes.withdrawn.keys()),
    sheet_list("New", changes.added.keys()),
  ].filter_map(sentence => sentence)
}

fn sheet_list(label: Str, take numbers: List<Text>) -> Text? {
  if numbers.is_empty() { return none }
  text_order.sort_by(edit numbers, number => number)
  "{label}: {numbers.join(", ")}."
}
