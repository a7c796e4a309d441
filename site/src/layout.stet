// The frame that goes around the screens.
import avatar { Avatar }
import icons { Icon }
import router
import widgets/dialog
import widgets/toasts
import ../../src/account
import ../../src/updates
import ./sign_in { SignInAgain }

// Goes around every screen, including a visitor's.
pub view Layout(children: view()) {
  <title>"Heavy Meets Bulky"</title>
  if Server.session_ended { <SignInAgain/> }

  // An invisible screen keeps its typing and its scroll position.
  <div class.signed-out={Server.session_ended}>
    children()
    <dialog.ConfirmDialog/>
    <toasts.ToastList/>
  </div>

  // The last title wins, and the screen's may be private.
  if Server.session_ended { <title>"Sign in again"</title> }
}

// Goes around the screens that need an account.
pub view Shell(children: view()) in Layout {
  live name = await Server.account.my_name()
  live is_agent = await Server.account.is_agent()
  live unread = await Server.updates.unread_count()

  task live { await Server.follow_changes() }

  <div class="shell">
    <header>
      <a class="brand" href="/"><Logo/>"Heavy Meets Bulky"</a>
      <nav>
        if @is_agent {
          <NavLink to="/desk" icon={icons.clipboard_check}>"Desk"</NavLink>
          <NavLink to="/board" icon={icons.package}>"Loads"</NavLink>
        } else {
          <NavLink to="/" icon={icons.package}>"My loads"</NavLink>
        }
        <NavLink to="/shipments" icon={icons.container}>"Shipments"</NavLink>
        <NavLink to="/routes" icon={icons.route}>"Routes"</NavLink>
        if @is_agent {
          <NavLink to="/people" icon={icons.users}>"People"</NavLink>
        } else {
          <NavLink to="/updates" icon={icons.bell}>
            "Updates"
            if @unread > 0 { <span class="count" title="Unread">"{@unread}"</span> }
          </NavLink>
        }
      </nav>
      <div class="row">
        <a class="account-link" href="/account" aria-label="Your account">
          <Avatar name={@name}/>
          <span class="wide-only">{@name}</span>
        </a>
        <button
          class="ghost icon"
          aria-label="Sign out"
          title="Sign out"
          on.click={Server.sign_out("/")}
        >
          <Icon name={icons.log_out}/>
        </button>
      </div>
    </header>
    children()
  </div>
}

view NavLink(to: Href, icon: icons.Drawing, children: view()) {
  live segment = router.segments().first() else ""
  live section: Text = if @segment == "loads" { "/" } else { "/{@segment}" }

  <a href={to} aria-current={if "{to}" == @section { "page" }}>
    <Icon name={icon}/>children()
  </a>
}

// A small, solid box beside a large, light one.
pub view Logo() {
  <svg class="logo" viewBox="0 0 32 24" aria-hidden="true">
    <rect class="logo-heavy" x="0" y="13" width="10" height="10" rx="2"/>
    <rect class="logo-bulky" x="12" y="3" width="20" height="20" rx="3"/>
  </svg>
}

// An input and its label. If what's typed is refused, Stet puts the reason after the label, inside
// the div.
pub view Field(label: Str, ...input) {<div><label>{label} <input .../></label></div>}
