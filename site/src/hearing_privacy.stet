// Keeps staff notes from the hearing room. The display is sent none, but it shares a tab with the
// other screens, so a note could reach the projector in the two ways below.
import notices { Notices }
import router

// The hearing room may be watching. An outage can leave the last screen, or an error, at the
// display's address, and can leave the display up at the next screen's.
live is_projected =
  router.segments() is ["hearings", _] or router.shown_url().starts_with("/hearings/")

// After Back in an outage, a proposal's screen stays up at the display's address, so its notes go
// in this. What's inside is hidden and never removed, or Stet would quote a half-written note in a
// notice.
pub view NeverProjected(is_shown: Bool, children: view()) {
  <div hidden={not is_shown or @is_projected}>children()</div>
}

// Stet's notices quote unsaved typing, which may be a staff note. This stands in for those until
// the display is closed, and Stet shows any other kind at once.
pub view HeldNotices() {
  if @is_projected {
    <Notices status class="dark held-notices">
      view show(notice) {
        if notice.kind is :text_removed | :unsaved_work { "Close the display to read a message." }
      }
    </Notices>
  }
}
