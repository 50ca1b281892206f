// The day that a proposal was last worked on, by whom, and whether it has gone quiet since.
import locale
import time
import ../../src/board { BoardRow }
import ./dates

// The words in a row's cell. `label` is empty unless it's quiet.
pub data ActivityWords { day: Text, who: Text, label: Text }

pub fn words_for(row: BoardRow, today: time.Date) -> ActivityWords {
  claim if row.is_archived or row.stage is :certified { result.label == "" }

  day = dates.day_of(row.last_activity.at)
  ActivityWords {
    day: locale.date(day),
    who: row.last_activity.who,
    label: if is_quiet(row, day, today) { "Quiet" } else { "" },
  }
}

fn is_quiet(row: BoardRow, last_active: time.Date, today: time.Date) -> Bool {
  claim result
    == (not row.is_archived
      and row.stage is not :certified
      and last_active.day_number() + 14 <= today.day_number())

  if row.is_archived or row.stage is :certified { return false }
  Int(today.day_number()) - last_active.day_number() >= 14
}

pub view LastActivity(words: ActivityWords) {
  <span class="two-lines last-activity">
    <span>
      <time>{words.day}</time>
      if not words.label.is_empty() { " " <span class="badge quiet">{words.label}</span> }
    </span>
    <small>{words.who}</small>
  </span>
}
