// How a proposal's points are drawn, on the board, on its own screen and in the hearing room.
import ../../share/tally { Stage, Tally }

// The schedule has 100 points, so each point is one percent of the bar.
pub view PointsBar(tally: Tally, shows_target: Bool = false) {
  <div
    class="points-bar"
    class.labeled={shows_target}
    role="img"
    aria-label="{tally.firm} firm, {tally.doubtful} doubtful and {tally.unreviewed} unreviewed points, against a target of {tally.target}"
  >
    <div class="track">
      <span class="firm" style.width="{tally.firm}%"></span>
      <span class="doubtful" style.width="{tally.doubtful}%"></span>
      <span class="unreviewed" style.width="{tally.unreviewed}%"></span>
    </div>
    <span class="target" style.left="{tally.target}%">
      if shows_target { <b>"Target {tally.target}"</b> }
    </span>
  </div>
}

pub view Figures(tally: Tally) {
  <dl class="figures">
    <div><dt><i class="firm"></i>"Firm"</dt><dd>"{tally.firm}"</dd></div>
    <div><dt><i class="doubtful"></i>"Doubtful"</dt><dd>"{tally.doubtful}"</dd></div>
    <div><dt><i class="unreviewed"></i>"Unreviewed"</dt><dd>"{tally.unreviewed}"</dd></div>
  </dl>
}

pub view StageBadge(stage: Stage) {
  <span class="stage badge {tone(stage)}">{stage.label}</span>
}

// Only a zero can be doubtful under a certificate, and to call it that would invite a challenge.
pub fn doubt_label(stage: Stage) -> Text {
  if stage is :certified { "Not rescored" } else { "Doubtful" }
}

table tone(stage: Stage) -> Literal {
  :in_review => ""
  :in_doubt  => "warning"
  :short     => "danger"
  :ready     => "success"
  :certified => "primary"
}
