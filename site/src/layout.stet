// What the screens share.
import icons { Icon }
import router
import widgets/dialog
import ../../src/account
import ./sign_in { SignInAgain }

// Goes around every screen.
view Layout(children: view()) {
  <title>"Settle the Whole List"</title>
  if Server.session_ended { <SignInAgain/> }

  // An invisible screen keeps its typing and its scroll position.
  <div class.signed-out={Server.session_ended}>children()</div>
  <dialog.ConfirmDialog/>

  // The last title wins, and the screen's may be private.
  if Server.session_ended { <title>"Sign in again"</title> }
}

// Goes around the screens that have to work without asking the server who is signed in.
pub view PublicLayout(children: view()) in Layout { <Frame name={none}>children()</Frame> }

// Goes around a public screen that's just one form.
pub view FormLayout(children: view()) in PublicLayout {
  <div class="stack form-page">children()</div>
}

pub view MainLayout(children: view()) in Layout {
  live name = await Server.account.my_name()

  task live {
    run while @name is not none

    await Server.follow_changes()
  }

  <Frame name={@name}>children()</Frame>
}

// `name` is none for a visitor.
view Frame(name: Text?, children: view()) {
  <div class="shell">
    <header>
      <a class="brand" href="/"><Icon name={icons.scale}/>"Settle the Whole List"</a>
      <nav>
        <NavLink href="/" section="cases"><Icon name={icons.folder_open}/>"Cases"</NavLink>
        <NavLink href="/how-it-works" section="how-it-works">
          <Icon name={icons.lightbulb}/>"How it works"
        </NavLink>
        if name is not none {
          <NavLink href="/account" section="account"><Icon name={icons.user}/>"Account"</NavLink>
        }
      </nav>
      if name is some(member) {
        <div class="row screen-only">
          <span class="muted wide-only">{member}</span>
          <button class="ghost" on.click={Server.sign_out("/")}>"Sign out"</button>
        </div>
      }
    </header>
    <main class="flow">children()</main>
  </div>
}

view NavLink(section: Str, children: view(), ...a) {
  live is_current = section == (router.segments().first() else "cases")

  <a aria-current={if @is_current { "page" }} ...>
    children()
  </a>
}

// A dialog opens scrolled to whatever has the focus, which would otherwise be its first control. So
// one that has someone else's text above its controls begins with this.
pub view DialogHeading(children: view()) { <h2 tabindex="-1" autofocus>children()</h2> }

// An input and its label. If what's typed is refused, Stet puts the reason after the label, inside
// the div.
pub view Field(label: Str, ...input) {<div><label>{label} <input .../></label></div>}

pub view LongField(label: Str, ...textarea) {
  <div><label>{label} <textarea ...></textarea></label></div>
}
