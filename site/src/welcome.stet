// What a visitor sees in place of any screen.
import icons { Icon }
import ./sign_in { SignInForm }

pub view Welcome() {
  <main class="welcome">
    <div class="stack">
      <Icon name={icons.scale}/>
      <h1>"State Their Case First"</h1>
      <p class="lede">"Settle the story by a vote that everyone has to earn."</p>
      <ol>
        <li><strong>"Take a side"</strong> " on a turn in the plot."</li>
        <li><strong>"State their case"</strong> " until an opponent calls it fair."</li>
        <li><strong>"Then vote,"</strong> " for whichever you now believe in."</li>
      </ol>
    </div>
    <div class="stack">
      <SignInForm/>
      <p class="muted">"New here? Ask your narrative lead to invite you."</p>
    </div>
  </main>
}
