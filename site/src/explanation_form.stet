// The dialogs that explain a gap or an overlap, and edit an explanation.
import editing { Draft }
import widgets/dialog { AlertDialog }
import ../../share/entries { Entry, EntryId, Explanation, Question, Remark }
import ../../src/my_part
import ./layout { DialogButtons }
import ./questions { wording }

const gap_answers: List<Remark> = [
  "I was traveling.",
  "I stayed with different friends.",
  "I was away for work.",
  "I had no fixed address.",
]

const overlap_answers: List<Remark> = [
  "My new lease began before the old one ended.",
  "I kept a second home for work or study.",
]

pub view NewExplanationDialog(id: Text, question: Question, entered: List<Entry>, on.close) {
  live usual_answers = if question.is_gap() { gap_answers } else { overlap_answers }
  var draft = Draft<Remark>.blank()

  <AlertDialog aria-label={question.title()} on.close={on.close()}>
    <form
      edits={edit @draft}
      key={question.span.first}
      data-never-store=""
      on.submit={
        await Server.my_part.explain(id, question, form)
        on.close()
      }
    >
      <hgroup><h2>{question.title()}</h2><p>{wording(question, entered)}</p></hgroup>
      <ExplanationField text={edit @draft}/>
      <div class="row" role="group" aria-label="Usual answers" style.gap="0.375rem">
        for answer in @usual_answers {
          // These replace the text, so they're off once it's the person's own.
          <button
            type="button"
            class="small"
            disabled={
              not @draft.text().is_blank() and @usual_answers.all(it => it != @draft.text())
            }
            on.click={@draft.set(answer)}
          >
            {answer}
          </button>
        }
      </div>
      <DialogButtons accept="Save" on.cancel={on.close()}/>
    </form>
  </AlertDialog>
}

pub view ExplanationEditor(id: Text, entry_id: EntryId, explanation: Explanation, on.close) {
  var draft = Draft.of(explanation.text)

  <AlertDialog aria-label="Edit this explanation" on.close={on.close()}>
    <form
      edits={edit @draft}
      key={entry_id}
      data-never-store=""
      on.submit={
        await Server.my_part.change_explanation(id, entry_id, form)
        on.close()
      }
    >
      <h2>{explanation.question.title()}</h2>
      <ExplanationField text={edit @draft}/>
      <DialogButtons accept="Save" on.cancel={on.close()}/>
    </form>
  </AlertDialog>
}

view ExplanationField(edit text: Draft<Remark>) {
  // A field that's the whole draft has no name, so the server's refusal goes by this one.
  <fieldset name="remark">
    <label>"Your explanation" <textarea value={edit @text} required autofocus></textarea></label>
  </fieldset>
}
