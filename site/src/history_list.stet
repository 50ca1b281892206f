// All that has been done to a proposal, newest first.
import locale
import ../../src/history { HistoryLine }

pub view HistoryList(lines: List<HistoryLine>) {
  <ol class="history">
    for line in lines {
      <li>
        <time class="muted">{locale.date_time(line.at)}</time>
        <div>
          <p><b>{line.who}</b> " {line.action}"</p>
          if not line.detail.is_empty() { <small class="muted">{line.detail}</small> }
        </div>
      </li>
    }
  </ol>
}
