// The first screen, which lists someone's applications.
import ../../src/applications
import ./layout { Layout }

view HomeScreen() at "/" in Layout {
  live own = await Server.applications.list(:household)

  <header>
    <h1>"Your applications"</h1>
    <button on.click={Server.sign_out("/")}>"Sign out"</button>
  </header>
  <ul class="list">
    for listed in @own { <li>{listed.terms.property}</li> }
  </ul>
}
