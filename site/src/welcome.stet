// What a visitor sees: the idea, an example, and the form for signing in.
import router
import ./layout { Brand }
import ./sign_in { SignInForm }

pub view Welcome() {
  <header class="top-bar"><Brand/></header>
  <main class="welcome">
    <div class="stack">
      <h1>"The right date may be one ask away."</h1>
      <p class="lead muted">
        if router.segments().first() == "join" {
          "You've been invited to a gathering. Sign in or create an account to see it."
        } else {
          "Say who has to be there and how many make it worthwhile. You'll see which dates work, and which one person could rescue a date that nearly does."
        }
      </p>
    </div>
    <div class="door"><SignInForm/></div>
    <ul class="cards example" aria-label="An example">
      <li class="tone-quiet"><b>"Friday"</b>"Gran can't make it"</li>
      <li class="tone-could_rearrange"><b>"Saturday"</b>"Works if Maya rearranges"</li>
      <li class="tone-yes"><b>"Sunday"</b>"Works now, with 7 coming"</li>
    </ul>
  </main>
}
