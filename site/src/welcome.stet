// What a visitor sees.
import ./how_it_works { HowItWorks }
import ./layout { Brand }
import ./sign_in { SignInForm }
import ./tally { House }

pub view Welcome() {
  <main class="welcome">
    <Brand/>
    <div class="hero">
      <div class="stack">
        <div class="street">
          for i in 0..10 { <House is_lit={i < 9}/> }
        </div>
        <h1>"Nobody has to go first."</h1>
        <p class="lead">
          "Raise a matter with the park's owner, together. Your name appears only when enough of your neighbors' names appear with it, and you decide how many is enough."
        </p>
      </div>
      <SignInForm/>
    </div>
    <HowItWorks/>
  </main>
}
