// What a visitor sees: the idea of the contest, and a way in.
import ./drawings { Glass, Sprig }
import ./sign_in { SignInForm }

pub view Welcome() {
  <main class="welcome">
    <div class="stack">
      <Sprig/>
      <h1>"Olive Oil Panel Prize"</h1>
      <p>
        "The village's oils, tasted blind. A few are secretly served twice, and the judges who score them alike get more say in the result."
      </p>
      <div class="row">
        for code in ["214", "387", "552", "730"] { <Glass label={code}/> }
      </div>
      <small>"Two of these hold the same oil. Could you tell?"</small>
    </div>
    <SignInForm/>
  </main>
}
