// Where an agent opens an application.
import icons { Icon }
import router
import widgets/toasts
import ../../src/opening
import ./layout { Field, Shell }

view OpeningScreen() at "/new" in Shell {
  var rows: List<Int> = [0]
  var next_row = 1

  fn add_row() {
    @rows.push(@next_row)
    @next_row += 1
  }

  <title>"New application"</title>
  <form
    class="card"
    on.submit={
      id = await Server.opening.open(form)
      toasts.show("The application is open, and each adult will get an email.", kind: :success)
      router.push("/review/{id}")
    }
  >
    <h1>"New application"</h1>
    <Field
      label="Property"
      name="terms.property"
      placeholder="18 Alder Court, Apt 4"
      required
      autofocus
    />
    <label>
      "Address history needed"
      <select name="terms.years" value="3"><YearOptions/></select>
    </label>
    <hgroup>
      <h2>"Adults in the household"</h2>
      <p>"Each signs in with their own email, and can't see what the others enter."</p>
    </hgroup>
    for i, row in @rows key row {
      <div class="adult">
        <Field label="Name of adult {i + 1}" name="adults[{row}].name" required autocomplete="off"/>
        <Field
          label="Email of adult {i + 1}"
          name="adults[{row}].email"
          type="email"
          required
          autocomplete="off"
        />
        <button
          type="button"
          class="ghost icon"
          aria-label="Remove adult {i + 1}"
          disabled={@rows.size == 1}
          on.click={@rows.retain(other => other != row)}
        >
          <Icon name={icons.x}/>
        </button>
      </div>
    }
    <div>
      <button type="button" on.click={add_row()}>
        <Icon name={icons.user_plus}/>"Add another adult"
      </button>
    </div>
    <footer>
      <button type="button" on.click={router.push("/")}>"Cancel"</button>
      <button class="primary">"Open and invite"</button>
    </footer>
  </form>
}

pub view YearOptions() {
  for years in 1..=10 {
    <option value="{years}">{years.with_noun("year", "years")}</option>
  }
}
