// What a visitor sees: how the game works, beside the sign-in form.
import ./salmon { Salmon }
import ./sign_in { SignInForm }

pub view Welcome() {
  <main>
    <section>
      <Salmon class="emblem"/>
      <h1>"When will the thousandth salmon pass?"</h1>
      <ol>
        <li><strong>"Claim a day."</strong>"Each day has only one owner."</li>
        <li>
          <strong>"Watch the run."</strong>"The station's count goes up on the chart every day."
        </li>
        <li>
          <strong>"Hold your nerve, or move."</strong>"Every move halves the points you could win."
        </li>
        <li><strong>"Nearest wins."</strong>"A tie goes to the earlier date."</li>
      </ol>
    </section>
    <div><SignInForm/></div>
  </main>
}
