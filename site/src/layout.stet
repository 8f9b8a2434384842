// What the screens share.
import avatar { Avatar }
import icons { Icon }
import router
import widgets/dialog
import ../../src/account
import ./sign_in { SignInAgain }

// Goes around every screen.
view Layout(children: view()) {
  <title>"Settle the Whole List"</title>
  if Server.session_ended { <SignInAgain/> }

  // An invisible screen keeps its typing and its scroll position.
  <div class.signed-out={Server.session_ended}>children()</div>
  <dialog.ConfirmDialog/>

  // The last title wins, and the screen's may be private.
  if Server.session_ended { <title>"Sign in again"</title> }
}

// Goes around the screens that anyone may open.
pub view PublicLayout(children: view()) in Layout {
  <div class="shell">
    <header><Brand/></header>
    <main class="flow">children()</main>
  </div>
}

// Goes around a public screen that's just one form.
pub view FormLayout(children: view()) in PublicLayout {
  <div class="stack form-page">children()</div>
}

// Goes around the screens that need an account.
pub view MemberLayout(children: view()) in Layout {
  live me = await Server.account.me()
  live section = router.segments().first() else "cases"

  task live { await Server.follow_changes() }

  <div class="shell">
    <header>
      <Brand/>
      <nav>
        <a href="/" aria-current={if @section == "cases" { "page" }}>
          <Icon name={icons.folder_open}/>"Cases"
        </a>
        <a href="/account" aria-current={if @section == "account" { "page" }}>
          <Icon name={icons.user}/>"Account"
        </a>
      </nav>
      <div class="row">
        <Avatar name={@me.name} title={@me.name}/>
        <button class="ghost" on.click={Server.sign_out("/")}>"Sign out"</button>
      </div>
    </header>
    <main class="flow">children()</main>
  </div>
}

view Brand() {
  <a class="brand" href="/"><Icon name={icons.scale}/>"Settle the Whole List"</a>
}

// An input and its label. If what's typed is refused, Stet puts the reason after the label, inside
// the div.
pub view Field(label: Str, ...input) {<div><label>{label} <input .../></label></div>}

pub view LongField(label: Str, ...textarea) {
  <div><label>{label} <textarea ...></textarea></label></div>
}
