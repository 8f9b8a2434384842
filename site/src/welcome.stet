// What a visitor sees in place of any screen that needs an account.
import router
import ./sign_in { SignInForm }

pub view Welcome() {
  <div class="welcome">
    <div class="stack">
      <h1>"Stop arguing item by item." <br/> "Settle the whole list."</h1>
      <p class="lead">
        "Two people rarely care most about the same things. Each of you says in private what matters, and you both come out equally satisfied, with at least half of what you wanted."
      </p>
      <p><a href="/how-it-works">"Try it on an example"</a></p>
    </div>
    <div class="stack sign-in">
      if router.segments().first() == "cases" {
        <p class="alert">
          "If you were emailed this link, sign in or create an account with that address."
        </p>
      }
      <SignInForm/>
    </div>
  </div>
  <Method/>
}

pub view Method() {
  <ol class="method">
    <li>
      <h2>"A mediator writes the list"</h2>
      <p>"It has everything that you disagree about, and what each of you wants."</p>
    </li>
    <li>
      <h2>"You each spread 100 points"</h2>
      <p>"Nobody else sees yours until you've both submitted. Then they're locked."</p>
    </li>
    <li>
      <h2>"The app evens it out"</h2>
      <p>
        "Each issue goes to whoever valued it more. Those valued most alike then shift until you're level. At most one is shared."
      </p>
    </li>
    <li>
      <h2>"You both decide"</h2>
      <p>"You see how it was worked out. It's only an agreement if you both accept."</p>
    </li>
  </ol>
}
