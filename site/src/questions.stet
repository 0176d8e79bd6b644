// Asks an adult about each gap and overlap that they haven't explained.
import icons { Icon }
import locale
import ../../share/entries { Entry, Question }
import ../../share/months { Span }
import ../../share/timeline
import ../../src/my_part { Part }
import ./entry_card { streets_of }

pub fn wording(question: Question, entered: [Entry]) -> Text {
  count = question.span.size()
  when = if count == 1 { "that month" } else { "those {count} months" }
  if question.is_gap() { return "Where were you living in {when}?" }
  "{locale.list(streets_of(entered, question.home_ids))} share {when}. Why is that?"
}

pub view Questions(part: Part, on.explain: Question, on.fill: Span) {
  live questions = timeline.open_questions(part.entries, part.overview.period)

  if not @questions.is_empty() {
    <h2>"{@questions.size.with_noun("thing", "things")} to explain"</h2>
  }
  <ul class="entries" aria-label="Questions" tabindex="-1">
    for question in @questions key question.span.first {
      kind: Literal = if question.is_gap() { "gap" } else { "overlap" }
      <li class="entry asks-{kind}" id="question-{question.span.first}" tabindex="-1">
        <span class="mark {kind}">
          <Icon name={if question.is_gap() { icons.circle_dashed } else { icons.layers }}/>
        </span>
        <div class="words">
          <h3>{question.title()}</h3>
          <p>{wording(question, part.entries)}</p>
        </div>
        <div class="row more">
          if question.is_gap() {
            <button
              class="small"
              aria-label="Add a home for {question.span.label()}"
              on.click={on.fill(question.span)}
            >
              "Add a home"
            </button>
          }
          if timeline.looks_like_a_move(part.entries, question) {
            <button
              class="small"
              on.click={
                await Server.my_part.explain(
                  part.overview.id,
                  question,
                  "That's the month I moved.",
                )
              }
            >
              "That's the month I moved"
            </button>
          }
          <button
            class="small"
            aria-label="Explain {question.span.label()}"
            on.click={on.explain(question)}
          >
            "Explain"
          </button>
        </div>
      </li>
    }
  </ul>
}
