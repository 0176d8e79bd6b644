// What a visitor sees in place of any screen that needs an account.
import icons { Icon }
import ./sign_in { SignInForm }

pub view Welcome() {
  <main class="welcome">
    <div class="stack">
      <p class="row primary name"><Icon name={icons.chart_no_axes_gantt}/>"Without Gaps"</p>
      <p class="pitch">"Everywhere you've lived, with no month missing."</p>
      <div class="sketch" aria-hidden="true">
        <span>"Elm Street"</span><span class="missing">"?"</span><span>"Harbor Road"</span>
      </div>
      <p class="muted">
        "Add your past homes in any order, and we'll point out what your rental agent would ask about. Your housemates never see what you enter."
      </p>
      <p class="muted">"New here? Open the link in your invitation to choose a password."</p>
    </div>
    <SignInForm/>
  </main>
}
