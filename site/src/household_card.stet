// The adults on an application, as its agent sees them.
import ../../src/reviewing { Contact, Review }
import ./next_step { FinishedStatus }

pub view HouseholdCard(review: Review) {
  <div class="card stack">
    <h2>"Household"</h2>
    <ul class="list" aria-label="Household" tabindex="-1">
      for adult in review.contacts { <ContactRow adult={adult}/> }
    </ul>
  </div>
}

view ContactRow(adult: Contact) {
  <li>
    <div>
      {adult.name}<small>{adult.email}</small><FinishedStatus has_finished={adult.has_finished}/>
    </div>
  </li>
}
