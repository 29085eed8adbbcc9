// Signing in, which loads the page afresh at the same address.
import ../../src/account
import ./layout { Field }

pub view SignInForm() {
  <div class="card stack sign-in">
    <Roadside/>
    <hgroup>
      <h1>"Enough to Reach Town"</h1>
      <p>"What the troupe needs to buy before the next long stretch."</p>
    </hgroup>
    <form on.submit={await Server.account.sign_in(form)}>
      <Field label="Email" name="email" type="email" required autocomplete="username"/>
      <Field
        label="Password"
        name="password"
        type="password"
        required
        autocomplete="current-password"
      />
      <button class="primary">"Sign in"</button>
      // This loads a new page, so that SignInAgain doesn't stay over it.
      <a href="/forgot-password" rel="external">"Forgot your password?"</a>
    </form>
    <small class="muted">"New to the troupe? Ask your tour manager to invite you."</small>
  </div>
}

// A road at sunset, with a sign that warns of the distance to the next shop.
view Roadside() {
  <svg class="roadside" viewBox="0 0 320 130" aria-hidden="true">
    <rect width="320" height="130" fill="#f9d9a8"/>
    <circle cx="92" cy="72" r="30" fill="#ee8a3c"/>
    <path d="M0 80l14-12h34l10 12z" fill="#8f3a1c"/>
    <rect y="80" width="320" height="50" fill="#b4451f"/>
    <path d="M148 80h6l46 50H70z" fill="#4a3328"/>
    <path d="M151 82l-16 48" stroke="#f9d9a8" stroke-width="2" stroke-dasharray="7 6"/>
    <path d="M232 70v46M282 70v46" stroke="#2a1c0e" stroke-width="3"/>
    <rect
      x="208"
      y="26"
      width="98"
      height="48"
      rx="5"
      fill="#f6c445"
      stroke="#2a1c0e"
      stroke-width="2"
    />
    <text x="257" y="46" font-size="11">"NEXT TAPE"</text>
    <text x="257" y="65" font-size="17">"6 SHOWS"</text>
  </svg>
}

// For a session that ends while a screen is open. The same member signs in with no reload.
pub view SignInAgain() {
  // Escape does nothing, since there's no screen to go back to.
  <dialog aria-label="Sign in again" class="sign-in-again" on.cancel={}>
    <SignInForm/>

    // This follows the form so that it doesn't get the focus, where a typed space would press it.
    <div class="row">
      <p>"Your session has ended."</p>
      <button class="end" on.click={Nav.reload()}>"Continue as a visitor"</button>
    </div>
  </dialog>
}
