// What goes around the screens.
import avatar { Avatar }
import drafts
import icons { Icon }
import router
import widgets/dialog
import widgets/toasts
import ../../src/account
import ../../src/roles { Duty }
import ./sign_in { SignInAgain }

// Goes around every screen.
pub view Layout(children: view()) {
  <title>"Still Covered"</title>
  if Server.session_ended { <SignInAgain/> }

  // An invisible screen keeps its typing and its scroll position.
  <div class.signed-out={Server.session_ended}>children()</div>
  <toasts.ToastList/>

  // The last title wins, and the screen's may be private.
  if Server.session_ended { <title>"Sign in again"</title> }
}

// Goes around the screens that a visitor can use.
pub view Lobby(children: view()) in Layout { <main class="flow narrow">children()</main> }

// Goes around the screens that need an account.
pub view Shell(children: view()) in Layout {
  live me = await Server.account.me()

  task live { await Server.follow_changes() }

  <div class="shell">
    <header>
      <a class="brand" href="/"><Icon name={icons.shield_check}/>{@me.dealer_name}</a>
      if @me.duties.has(:serve) { <StaffNav duties={@me.duties}/> }
      <div class="row">
        <a class="account" href="/account" aria-label="Your account">
          <Avatar name={@me.name}/>
          <span class="wide-only">{@me.name}</span>
        </a>
        <button class="ghost small" on.click={Server.sign_out("/")}>"Sign out"</button>
      </div>
    </header>
    <main class="flow"><drafts.UnsavedDrafts/> children()</main>
    <dialog.ConfirmDialog/>
  </div>
}

view StaffNav(duties: [Duty]) {
  <nav>
    <NavLink section="" icon={icons.square_kanban} label="Board"/>
    <NavLink section="repairs" icon={icons.wrench} label="Repairs"/>
    <NavLink section="appliances" icon={icons.washing_machine} label="Appliances"/>
    if duties.has(:repair) {
      <NavLink section="parts" icon={icons.package} label="Parts"/>
    }
    if duties.has(:manage) {
      <NavLink section="people" icon={icons.users} label="People"/>
      <NavLink section="settings" icon={icons.settings} label="Settings"/>
    }
  </nav>
}

view NavLink(section: Str, icon: icons.Drawing, label: Str) {
  // A hole in an address can't be empty.
  href: Href = if section.is_empty() { "/" } else { "/{section}" }

  <a href={href} aria-current={if (router.segments().first() else "") == section { "page" }}>
    <Icon name={icon}/>
    {label}
  </a>
}
