// What a visitor sees.
import ./layout { Brand }
import ./sign_in { SignInForm }

pub view Welcome() {
  <main class="welcome">
    <div class="stack">
      <Brand/>
      <h1>"Nobody has to go first."</h1>
      <p class="lead">
        "Raise a matter with the park's owner, together. Your name appears only when enough of your neighbors' names appear with it, and you decide how many is enough."
      </p>
    </div>
    <SignInForm/>
  </main>
}
