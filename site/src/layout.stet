// The frames that go around the screens.
import avatar { Avatar }
import icons { Icon }
import router
import widgets/dialog
import widgets/toasts
import widgets/tooltips
import ../../src/account
import ./departments { job_title }
import ./hearing_privacy { HeldNotices }
import ./sign_in { SignInAgain }

// Goes around every screen.
pub view Layout(children: view()) {
  <title>"Wrenfield Development Points"</title>
  if Server.session_ended { <SignInAgain/> }

  // An invisible screen keeps its typing and its scroll position.
  <div class.signed-out={Server.session_ended}>children()</div>
  <HeldNotices/>

  // The last title wins, and the screen's may be private.
  if Server.session_ended { <title>"Sign in again"</title> }
}

// Goes around the screens that need an account.
pub view Shell(children: view()) in Layout {
  live me = await Server.account.me()

  task live { await Server.follow_changes() }

  <div class="shell">
    <header>
      <a class="brand" href="/"><Icon name={icons.landmark}/>"Wrenfield Points"</a>
      <nav>
        <a href="/" aria-current={current_if("")}><Icon name={icons.chart_bar}/>"Board"</a>
        if @me.powers.is_staff {
          <a href="/worklist" aria-current={current_if("worklist")}>
            <Icon name={icons.inbox}/>"Worklist"
          </a>
          <a href="/hearings" aria-current={current_if("hearings")}>
            <Icon name={icons.presentation}/>"Hearings"
          </a>
        }
        <a href="/schedule" aria-current={current_if("schedule")}>
          <Icon name={icons.list_checks}/>"Schedule"
        </a>
        if @me.powers.may_plan {
          <a href="/people" aria-current={current_if("people")}>
            <Icon name={icons.users}/>"People"
          </a>
        }
      </nav>
      <div class="row">
        <a class="me" href="/account" aria-label="Your account">
          <Avatar name={@me.name}/>
          <span class="wide-only">
            {@me.name}<small>{job_title(@me.role, @me.powers.department)}</small>
          </span>
        </a>
        <button class="ghost small" on.click={Server.sign_out("/")}>"Sign out"</button>
      </div>
    </header>
    <main class="flow">children()</main>
  </div>
  <dialog.ConfirmDialog/>
  <toasts.ToastList/>
  <tooltips.Tooltips/>
}

// Goes around the screens that a visitor can open.
pub view Lobby(children: view()) in Layout { <main class="flow narrow">children()</main> }

fn current_if(section: Str) -> Literal? {
  if (router.segments().first() else "") == section { "page" } else { none }
}
