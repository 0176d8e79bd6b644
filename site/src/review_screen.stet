// Where an agent follows one application, and reads it once it's submitted.
import icons { Icon }
import ../../src/references
import ../../src/reviewing
import ./combined { Combined }
import ./decision { Decision }
import ./household_card { HouseholdCard }
import ./layout { Shell }
import ./stages { StageBadge }
import ./terms_form { TermsEditor }

view ReviewScreen(id: Text) at "/review/{id}" in Shell {
  live review = await Server.reviewing.get(id)
  live findings = await Server.references.list(id)
  live overview = @review.overview
  var is_editing = false

  <title>{@overview.terms.property}</title>
  <header>
    <hgroup>
      <h1>{@overview.terms.property}</h1>
      <p>
        "{@overview.terms.years.with_noun("year", "years")} of addresses: {@overview.period.label()}"
      </p>
    </hgroup>
    <div class="row">
      <StageBadge stage={@overview.stage} side={:agent}/>
      if @review.may_change {
        <button class="ghost" on.click={@is_editing = true}>
          <Icon name={icons.pencil}/>"Edit"
        </button>
      }
      if @review.submitted is not none {
        <button class="ghost" on.click={Window.print()}><Icon name={icons.printer}/>"Print"</button>
      }
    </div>
  </header>
  <div class="with-aside aside-first">
    if @review.submitted is some(submitted) {
      <Combined overview={@overview} submitted={submitted} findings={@findings}/>
    } else {
      <div class="empty">
        <Icon name={icons.lock}/>
        <h2>"Nothing has been submitted"</h2>
        <p>"Each adult's entries are private until the household submits them."</p>
      </div>
    }
    <aside class="stack">
      <Decision review={@review} findings={@findings}/>
      <HouseholdCard review={@review}/>
    </aside>
  </div>
  if @is_editing {
    <TermsEditor overview={@overview} on.close={@is_editing = false}/>
  }
}
