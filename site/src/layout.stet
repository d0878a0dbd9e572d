// The frames around the screens, and the small views that they share.
import avatar { Avatar }
import icons { Icon }
import router
import widgets/dialog
import widgets/menus
import widgets/toasts
import widgets/tooltips
import ../../src/account
import ./sign_in { SignInAgain }

// Goes around every screen.
pub view Layout(children: view()) {
  <title>"My Next Rest Break"</title>
  if Server.session_ended { <SignInAgain/> }

  // An invisible screen keeps its typing and its scroll position.
  <div class.signed-out={Server.session_ended}>children()</div>
  <dialog.ConfirmDialog/>
  <toasts.ToastList class="notices"/>
  <tooltips.Tooltips/>

  // The last title wins, and the screen's may be private.
  if Server.session_ended { <title>"Sign in again"</title> }
}

// Goes around what needs no account. It isn't a layout, since the error page can only be drawn in
// the layouts of the screen that it replaces.
pub view Entrance(children: view()) {
  <div class="entrance">
    <aside>
      <Icon name={icons.sunrise}/>
      <strong>"My Next Rest Break"</strong>
      <p>
        "Every day in a hard posting counts, wherever you move. See when your next break is due."
      </p>
    </aside>
    <main class="stack">children()</main>
  </div>
}

// Goes around the screens that need an account.
pub view Shell(children: view()) in Layout {
  live me = await Server.account.me()

  task live { await Server.follow_changes() }

  <div class="shell side">
    <header>
      <a class="brand" href="/"><Icon name={icons.sunrise}/>"My Next Rest Break"</a>
      <nav aria-label="Main">
        <NavLink to="/" icon={icons.calendar_heart}>"My break"</NavLink>
        <NavLink to="/plan" icon={icons.route}>"Planner"</NavLink>
        <NavLink to="/locations" icon={icons.map_pin}>"Locations"</NavLink>
        if @me.is_officer {
          <NavLink to="/approvals" icon={icons.inbox}>
            "Approvals"
            if @me.to_decide > 0 { <span class="badge count">"{@me.to_decide}"</span> }
          </NavLink>
          <NavLink to="/roster" icon={icons.users}>"Roster"</NavLink>
          <NavLink to="/people" icon={icons.user_cog}>"People"</NavLink>
        }
      </nav>
      <div class="row"><AccountMenu name={@me.name}/></div>
    </header>
    <main class="flow">children()</main>
  </div>
}

view NavLink(to: Href, icon: icons.Drawing, children: view()) {
  live is_current = "/{router.segments().first() else ""}" == "{to}"

  <a href={to} aria-current={if @is_current { "page" }}>
    <Icon name={icon}/>children()
  </a>
}

view AccountMenu(name: Str) {
  <menus.Menu aria-label="Account menu" class="ghost account">
    view label() {
      <Avatar name={name}/>
      <span class="wide-only">{name}</span>
    }
    <menus.MenuLink href="/account">"Change password"</menus.MenuLink>
    <menus.MenuItem on.click={Server.sign_out("/")}>"Sign out"</menus.MenuItem>
  </menus.Menu>
}

// An input and its label. If what's typed is refused, Stet puts the reason after the label, inside
// the div.
pub view Field(label: Str, hint: Str = "", ...input) {
  <div>
    <label>{label} <input .../></label>
    if not hint.is_empty() { <small class="muted hint">{hint}</small> }
  </div>
}

// A dialog for a form. A stray click outside it doesn't close it.
pub view FormDialog(title: Str, on.close, children: view()) {
  <dialog.AlertDialog aria-label={title} class="form-dialog" on.close={on.close()}>
    <h2>{title}</h2>
    children()
  </dialog.AlertDialog>
}

pub view FormButtons(submit: Str, is_disabled: Bool = false, on.cancel) {
  <footer>
    <button type="button" on.click={on.cancel()}>"Cancel"</button>
    <button class="primary" disabled={is_disabled}>{submit}</button>
  </footer>
}
