// The frames that go around the screens.
import avatar { Avatar }
import icons { Icon }
import router
import widgets/dialog
import widgets/toasts
import ../../src/account
import ./sign_in { SignInAgain }

// Goes around every screen, including the sign-in form.
pub view Layout(children: view()) {
  <title>"Will the Sequins Last"</title>
  if Server.session_ended { <SignInAgain/> }

  // An invisible screen keeps its typing and its scroll position.
  <div class.signed-out={Server.session_ended}>children()</div>
  <dialog.ConfirmDialog/>
  <toasts.ToastList/>

  // The last title wins, and the screen's may be private.
  if Server.session_ended { <title>"Sign in again"</title> }
}

// Goes around the forms that a visitor may open.
pub view Doorway(children: view()) in Layout { <main class="flow narrow">children()</main> }

// Goes around the screens that need an account.
pub view Shell(children: view()) in Layout {
  live name = await Server.account.my_name()
  live is_designer = await Server.account.is_designer()

  // This keeps every screen up with what the other tables record.
  task live { await Server.follow_changes() }

  <div class="shell">
    <header>
      <a class="brand" href="/" aria-label="Will the Sequins Last">
        <Icon name={icons.sparkles}/><span>"Will the Sequins Last"</span>
      </a>
      <nav>
        <NavLink href="/" icon={icons.gauge} label="Forecast"/>
        <NavLink href="/tables" icon={icons.scissors} label="Tables"/>
        <NavLink href="/shopping" icon={icons.shopping_basket} label="To buy"/>
        <NavLink href="/ledger" icon={icons.notebook_text} label="Ledger"/>
        <NavLink href="/prototype" icon={icons.drama} label="Prototype"/>
        if @is_designer {
          <NavLink href="/people" icon={icons.users} label="People"/>
        }
      </nav>
      <div class="row account">
        <a href="/account" aria-label="Your account" title={@name}><Avatar name={@name}/></a>
        <button class="ghost small" on.click={Server.sign_out("/")}>"Sign out"</button>
      </div>
    </header>
    <main class="flow">children()</main>
  </div>
}

view NavLink(href: Href, icon: icons.Drawing, label: Str) {
  live is_current = Text("/{router.segments().first() else ""}") == Text("{href}")

  <a href={href} aria-current={if @is_current { "page" }}>
    <Icon name={icon}/>{label}
  </a>
}

// An input and its label. If what's typed is refused, Stet puts the reason after the label, inside
// the div.
pub view Field(label: Str, ...input) {<div><label>{label} <input .../></label></div>}
