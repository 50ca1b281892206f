// Who needs to look again before each hearing, with a card for each department that does.
import ../../share/schedule { Department }
import ../../src/board { BoardRow, Review }
import ./dates
import ./departments { DepartmentName }

pub view SecondLooks(rows: List<BoardRow>) {
  live owing = Department.all.filter(it => rows.any(row => not owed_by(it, row).is_empty()))

  <section>
    <h2>"Who needs to look again"</h2>
    if @owing.is_empty() {
      <p class="muted">"Nobody. No score is waiting for a second look."</p>
    }
    <div class="second-looks">
      for department in @owing {
        <div class="card">
          <h3><DepartmentName department={department}/></h3>
          for row in rows {
            for review in owed_by(department, row) key review.criterion {
              <SecondLook row={row} review={review}/>
            }
          }
        </div>
      }
    </div>
  </section>
}

fn owed_by(department: Department, row: BoardRow) -> List<Review> {
  row.reviews.filter(review => review.is_second_look and review.criterion.department == department)
}

view SecondLook(row: BoardRow, review: Review) {
  <a href="/proposals/{row.id}">
    <span>
      <b>{review.criterion.title}</b> " " <b class="in-doubt">"{review.points} points"</b>
    </span>
    <small>"{row.name}, hearing {dates.countdown(row.hearing, dates.today)}"</small>
    <small>"{review.last_reviewer} relied on {review.changed_sheets}"</small>
  </a>
}
