// The reader's date, and how far a hearing is from it.
import locale
import time

pub var today = local_today()

// A board or a display may be left open overnight.
task follow_the_calendar {
  loop {
    await sleep(5m)
    @today = local_today()
  }
}

fn local_today() -> time.Date { day_of(Clock.now()) }

// By the reader's calendar.
pub fn day_of(moment: Moment) -> time.Date { locale.local_date(moment) else time.date(moment) }

// A hearing that has passed is flagged, unless the proposal `is_settled`.
pub view HearingDate(day: time.Date, is_settled: Bool = false) {
  <span class="two-lines hearing-date">
    {locale.date(day)}
    <small class.danger={day < @today and not is_settled}>{countdown(day, @today)}</small>
  </span>
}

pub fn countdown(day: time.Date, from: time.Date) -> Text {
  days = Int(day.day_number()) - from.day_number()
  match days {
    -1 => "yesterday"
    0 => "today"
    1 => "tomorrow"
    else => if days > 0 { "in {days} days" } else { "{-days} days ago" }
  }
}
