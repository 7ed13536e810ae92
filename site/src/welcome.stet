// What a visitor sees in place of any screen.
import icons { Icon }
import ./sign_in { SignInForm }

pub view Welcome() {
  <main class="welcome">
    <div class="stack">
      <p class="product"><Icon name={icons.calendar_sync}/>"Usual Room"</p>
      <h1>"Every week, a room."</h1>
      <p class="pitch">
        "Book a whole weekly series at once. When your usual room is taken, you get another for just that date."
      </p>
      <ol class="weeks" aria-hidden="true">
        for week in 1..=5 {
          <li class.elsewhere={week == 3}>
            <small>"Week {week}"</small>
            if week == 3 { "Birch" } else { "Cedar" }
          </li>
        }
      </ol>
    </div>
    <SignInForm/>
  </main>
}
