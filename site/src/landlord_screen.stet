// Where a landlord answers. He has no account.
import editing { Draft }
import router
import ../../share/answers { Answer }
import ../../src/landlord { Inquiry }
import ./answer_form { AnswerFields, show_every_question }
import ./layout { Lobby }

// The mailed link is /landlord#CODE. Opening a second one in the same tab changes only the code.
view LandlordScreen() at "/landlord" in Lobby {
  live code = router.fragment()
  live inquiry = Server.landlord.inquiry(@code)
  var answered_code: Text? = none

  <title>"Confirm a tenancy"</title>
  if @code.is_empty() {
    // This is also what the server draws, since it isn't sent the code.
    <h1>"Confirm a tenancy"</h1>
    <p>"If no form appears here, open the whole link in your email."</p>
  } else if @answered_code == @code {
    <h1>"Thank you"</h1>
    <p role="status">"Your answer has been sent to the agent. There's nothing more to do."</p>
  } else if @inquiry.failure is some(failure) {
    <h1>{failure.message}</h1>
    if failure.kind is :not_found {
      <p>
        "If you still want to answer, use the latest email that you were sent, or contact the agent."
      </p>
    }
  } else if @inquiry is some(asked) {
    <AnswerForm key={@code} code={@code} inquiry={asked} on.sent={@answered_code = value}/>
  }
}

view AnswerForm(code: Text, inquiry: Inquiry, on.sent: Text) {
  var draft = Draft<Answer>.blank().preset((edit new) => show_every_question(edit new.tenancy))

  <h1>"Was {inquiry.adult} your tenant?"</h1>
  <p>
    "{inquiry.agent}, a rental agent, asks about "
    <strong>"{inquiry.street}, {inquiry.city}"</strong> "."
  </p>
  <form
    class="card"
    edits={edit @draft}
    key={1}
    data-never-store=""
    on.submit={
      await Server.landlord.respond(code, form)
      await on.sent(code)
    }
  >
    <AnswerFields tenancy={edit @draft.tenancy} comment={edit @draft.comment}/>
    <p class="muted">
      "Only {inquiry.agent} is shown your answer. You can't change it once it's sent."
    </p>
    <button class="primary">"Send answer"</button>
  </form>
}
