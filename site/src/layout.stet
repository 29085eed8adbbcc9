// What the screens share.
import avatar { Avatar }
import icons { Icon }
import router
import widgets/dialog
import widgets/toasts
import ../../src/account
import ./sign_in { SignInAgain }

// Goes around every screen.
pub view Layout(children: view()) {
  <title>"Enough to Reach Town"</title>
  if Server.session_ended { <SignInAgain/> }

  // An invisible screen keeps its typing and its scroll position.
  <div class.signed-out={Server.session_ended}>
    children()
    <dialog.ConfirmDialog/>
    <toasts.ToastList/>
  </div>

  // The last title wins, and the screen's may be private.
  if Server.session_ended { <title>"Sign in again"</title> }
}

// Goes around the screens that need no account.
pub view Outside(children: view()) in Layout { <main class="flow narrow">children()</main> }

// Goes around the troupe's screens.
pub view Shell(children: view()) in Layout {
  live name = await Server.account.my_name()
  live is_manager = await Server.account.is_manager()

  // Shows what the rest of the troupe has done meanwhile.
  task live { await Server.follow_changes() }

  <div class="shell">
    <header>
      <a class="brand" href="/" aria-label="Enough to Reach Town">
        <Icon name={icons.signpost}/><span>"Enough to Reach Town"</span>
      </a>
      <nav aria-label="Main">
        <a href="/" aria-current={current_in(["", "stops"])}>
          <Icon name={icons.shopping_basket}/>"To buy"
        </a>
        <a href="/ahead" aria-current={current_in(["ahead"])}>
          <Icon name={icons.map}/>"Ahead"
        </a>
        <a href="/supplies" aria-current={current_in(["supplies"])}>
          <Icon name={icons.package}/>"Supplies"
        </a>
        <a href="/route" aria-current={current_in(["route"])}><Icon name={icons.route}/>"Route"</a>
        if @is_manager {
          <a href="/people" aria-current={current_in(["people"])}>
            <Icon name={icons.users}/>
            "People"
          </a>
        }
      </nav>
      <div class="row">
        <a href="/account" aria-label="Your account"><Avatar name={@name}/></a>
        <button class="ghost small" on.click={Server.sign_out("/")}>"Sign out"</button>
      </div>
    </header>
    <main class="flow">children()</main>
  </div>
}

// Marks a link in the bar while the address starts with one of these segments.
fn current_in(sections: [Str]) -> Literal? {
  segments = router.segments()
  if sections.any(section => section == (segments.first() else "")) { "page" } else { none }
}

// An input and its label. If what's typed is refused, Stet puts the reason after the label, inside
// the div.
pub view Field(label: Str, ...input) {<div><label>{label} <input .../></label></div>}
