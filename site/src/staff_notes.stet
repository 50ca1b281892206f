// The staff's notes on a proposal.
import avatar { Avatar }
import widgets/relative_time { RelativeTime }
import ../../src/notes

pub view StaffNotes(id: Text) {
  live listed = Server.notes.list(id)

  <div class="notes stack">
    <form
      on.submit={
        await Server.notes.add(id, form)
        form.reset()
      }
    >
      <div>
        <label>
          "Note for the staff" <textarea name="text" required data-never-store=""></textarea>
        </label>
      </div>
      <div class="row">
        <small class="muted">
          "The applicant and the hearing room never see these. A note can't be edited or removed."
        </small>
        <button class="end">"Add note"</button>
      </div>
    </form>
    for note in @listed else [] {
      <article>
        <Avatar name={note.author}/>
        <div>
          <b>{note.author}</b>
          <small class="muted">" · " <RelativeTime at={note.at} is_past={true}/></small>
          <p>{note.text}</p>
        </div>
      </article>
    }
    if @listed?.size == 0 {
      <p class="empty">"There are no notes on this proposal yet."</p>
    }
  </div>
}

pub view NoteCount(id: Text) {
  live listed = Server.notes.list(id)

  if @listed is some(all) and all.size > 0 { " " <span class="badge">"{all.size}"</span> }
}
