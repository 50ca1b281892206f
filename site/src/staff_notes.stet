// The staff's notes on a proposal.
import avatar { Avatar }
import widgets/relative_time { RelativeTime }
import ../../src/notes

// The notes that haven't been sent, by case number. They're kept here so that they outlast a visit
// to the Edit screen, and only in memory, since they're confidential.
var drafts = Map<Text, Text>()

pub view StaffNotes(id: Text) {
  live listed = Server.notes.list(id)

  <div class="notes stack">
    // allow(unchecked-edit): the field starts from a draft, and not from a saved note.
    <form
      on.submit={
        await Server.notes.add(id, form)
        _ = @drafts.swap_remove(id)
      }
    >
      <div>
        <label>
          "Note for the staff"
          <textarea
            name="text"
            required
            data-never-store=""
            value={@drafts.get(id) else ""}
            on.input={@drafts[id] = value}
          ></textarea>
        </label>
      </div>
      <div class="row">
        <small class="muted">
          "The applicant and the hearing room never see these. A note can't be edited or removed."
        </small>
        <button class="end">"Add note"</button>
      </div>
    </form>
    for note in @listed else [] {
      <article>
        <Avatar name={note.author}/>
        <div>
          <b>{note.author}</b>
          <small class="muted">" · " <RelativeTime at={note.at} is_past={true}/></small>
          <p>{note.text}</p>
        </div>
      </article>
    }
    if @listed?.size == 0 {
      <p class="empty">"There are no notes on this proposal yet."</p>
    }
  </div>
}

pub view NoteCount(id: Text) {
  live listed = Server.notes.list(id)

  if @listed is some(all) and all.size > 0 { " " <span class="badge">"{all.size}"</span> }
}
