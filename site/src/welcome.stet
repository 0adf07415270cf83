// What a visitor sees: the idea in three steps, beside the form to sign in.
import icons { Icon }
import ./sign_in { SignInForm }

pub view Welcome() {
  <main class="welcome">
    <div class="stack">
      <p class="wordmark"><Icon name={icons.hourglass}/>"Fair Notice"</p>
      <p class="pitch">"Your clock starts when you can actually move."</p>
      <ol class="list">
        <li>
          <span class="mark running"><Icon name={icons.list_checks}/></span>
          <div>
            "Tick what your team uses"
            <small>"The owner of an old service lists all that it does."</small>
          </div>
        </li>
        <li>
          <span class="mark held"><Icon name={icons.pause}/></span>
          <div>
            "No replacement, no deadline"
            <small>"Your clock stands still until everything you need is ready."</small>
          </div>
        </li>
        <li>
          <span class="mark done"><Icon name={icons.scale}/></span>
          <div>
            "The same days for every team"
            <small>"Nothing is shut down while you have notice left."</small>
          </div>
        </li>
      </ol>
    </div>
    <SignInForm/>
  </main>
}
