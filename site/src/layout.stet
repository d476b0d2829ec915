// What the screens share.
import avatar { Avatar }
import icons { Icon }
import router
import widgets/toasts
import ../../src/account
import ./sign_in { SignInAgain }

// Goes around every screen, including the sign-in form.
pub view Layout(children: view()) {
  <title>"Not Yet, Unless"</title>
  if Server.session_ended { <SignInAgain/> }

  // An invisible screen keeps its typing and its scroll position.
  <div class.signed-out={Server.session_ended}>children()</div>

  // The last title wins, and the screen's may be private.
  if Server.session_ended { <title>"Sign in again"</title> }
}

// Goes around the screens that a visitor can open.
pub view Lobby(children: view()) in Layout { <main class="flow narrow">children()</main> }

// Goes around the screens that need an account.
pub view Shell(children: view()) in Layout {
  live me = await Server.account.me()

  task live { await Server.follow_changes() }

  <div class="shell">
    <header>
      <a class="brand" href="/">
        <Icon name={icons.hourglass}/><span>"Not Yet, " <em>"Unless"</em></span>
      </a>
      <nav>
        if @me.role is not :customer {
          <NavLink to="/desk"><Icon name={icons.gavel}/>"Desk"</NavLink>
          <NavLink to="/all-requests"><Icon name={icons.list}/>"Requests"</NavLink>
          <NavLink to="/companies"><Icon name={icons.building_2}/>"Companies"</NavLink>
          <NavLink to="/people"><Icon name={icons.users}/>"People"</NavLink>
        } else if @me.company is not none {
          <NavLink to="/requests"><Icon name={icons.inbox}/>"Our requests"</NavLink>
          <NavLink to="/board"><Icon name={icons.layout_grid}/>"Board"</NavLink>
          <NavLink to="/ask"><Icon name={icons.message_square_plus}/>"Ask"</NavLink>
        }
      </nav>
      <div class="row">
        <a class="me" href="/account" aria-label="Your account">
          <Avatar name={@me.name}/>
          <span class="wide-only">
            {@me.name}
            if @me.company is some(company) { <small class="muted">{company}</small> }
          </span>
        </a>
        <button
          class="ghost icon"
          aria-label="Sign out"
          title="Sign out"
          on.click={Server.sign_out("/")}
        >
          <Icon name={icons.log_out}/>
        </button>
      </div>
    </header>
    <main class="flow">children()</main>
  </div>
  <toasts.ToastList/>
}

view NavLink(to: Href, children: view()) {
  live is_current = "/{router.segments().join("/")}" == "{to}"

  <a href={to} aria-current={if @is_current { "page" }}>
    children()
  </a>
}

// An input and its label. If what's typed is refused, Stet puts the reason after the label, inside
// the div.
pub view Field(label: Str, hint: Str = "", ...input) {
  <div class="field">
    <label>{label} <input .../></label>
    if not hint.is_empty() { <small class="muted">{hint}</small> }
  </div>
}

pub view TextArea(label: Str, hint: Str = "", ...textarea) {
  <div class="field">
    <label>{label} <textarea ...></textarea></label>
    if not hint.is_empty() { <small class="muted">{hint}</small> }
  </div>
}

// Fields that only apply to some choices. An `if` would forget what was typed in them.
pub view KeptFields(is_shown: Bool, children: view()) {
  <fieldset class="stack bare" hidden={not is_shown} disabled={not is_shown}>children()</fieldset>
}
