// What an index would do to a proposal's drawings, and what the planner has to say first.
import ../../src/case_file { CaseFile }
import ../../src/index_comparing { Answer, Question }
import ../../src/index_saving { Preview }
import ./impact { Impact }

// `on.answer` has all of the answers so far.
pub view Questions(
  questions: List<Question>,
  answers: Map<Question, Answer>,
  on.answer: Map<Question, Answer>,
) {
  fn give(answer: Answer, asked: [Question]) {
    var given = copy answers
    for question in asked { given[question] = answer }
    on.answer(given)
  }

  <hgroup>
    <h3>"Have these sheets changed?"</h3>
    <p>"Their marks don't say. Either way, each takes the index's title and mark."</p>
  </hgroup>
  if questions.size > 1 {
    <div class="row">
      <button type="button" class="small" on.click={give(:changed, questions)}>
        "All have changed"
      </button>
      <button type="button" class="small" on.click={give(:unchanged, questions)}>
        "All are unchanged"
      </button>
    </div>
  }
  <ul class="list questions">
    for question in questions {
      <li>
        <div>
          "{question.number} {question.saved.title}"
          <small>{reason_for(question)}</small>
        </div>
        <span class="segmented">
          for (answer, label) in [(Answer.changed, "Changed"), (Answer.unchanged, "Unchanged")]
              key answer {
            <button
              type="button"
              class="small"
              aria-label="{label}: {question.number}"
              aria-pressed={answers.get(question) == answer}
              on.click={give(answer, [question])}
            >
              {label}
            </button>
          }
        </span>
      </li>
    }
  </ul>
}

fn reason_for(question: Question) -> Text {
  Question { saved, listed, .. } = question
  retitled = "The index calls it “{listed.title}”"
  if saved.mark is not none { return "{retitled}, and keeps rev {listed.mark}." }
  unmarked = "We have sub {saved.revision}, and the index has rev {listed.mark}."
  if saved.title == listed.title { unmarked } else { "{retitled}. {unmarked}" }
}

// What recording the index would do, with the answers so far.
pub view Outcome(file: CaseFile, preview: Preview) {
  <hgroup>
    <h3>
      if preview.submission is some(number) { "Submission {number}" } else { "No new submission" }
    </h3>
    <p>
      if preview.sections.is_empty() and preview.questions.is_empty() {
        "This index changes nothing."
      } else {
        "Recording this can't be undone."
      }
    </p>
  </hgroup>
  if not preview.with_earlier_mark.is_empty() {
    <p class="alert warning">
      "This index may be an old one. It goes back to an earlier mark for {preview.with_earlier_mark.join(", ")}."
    </p>
  }
  <dl class="changes">
    for section in preview.sections {
      <dt>{section.label}</dt>
      for sheet in section.sheets { <dd>{sheet}</dd> }
    }
    <dt>"Unchanged"</dt>
    <dd>{preview.unchanged_count.with_noun("other sheet", "other sheets")}</dd>
  </dl>
  <Impact file={file} changed={preview.superseded}/>
}
