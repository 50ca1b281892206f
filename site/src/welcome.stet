// What a visitor sees.
import icons { Icon }
import ../../share/tally { Tally }
import ./points { Figures, PointsBar }
import ./sign_in { SignInForm }

const example = Tally { firm: 42, doubtful: 16, unreviewed: 24, target: 55 }

pub view Welcome() {
  <main class="welcome">
    <div class="stack">
      <p class="town"><Icon name={icons.landmark}/>"Town of Wrenfield"</p>
      <h1>"Development Points"</h1>
      <p class="muted">
        "Open space, trees and affordable homes earn a proposal extra floor area. Every point is tied to its drawing sheets, so when they change, everyone can see which still stand."
      </p>
      <div class="stack wide-only" aria-hidden="true">
        <PointsBar tally={example} shows_target={true}/>
        <Figures tally={example}/>
      </div>
    </div>
    <SignInForm/>
  </main>
}
