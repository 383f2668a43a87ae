// What goes around the screens.
import icons { Icon }
import router
import widgets/dialog
import widgets/toasts
import widgets/tooltips
import ../../src/account
import ./sign_in { SignInAgain }

// Goes around every screen, including the sign-in form.
pub view Layout(children: view()) {
  <title>"Retranslator’s Lending Library"</title>
  if Server.session_ended { <SignInAgain/> }

  // An invisible screen keeps its typing and its scroll position.
  <div class.signed-out={Server.session_ended}>children()</div>
  <dialog.ConfirmDialog/>

  // A toast at the desk may name a translator, and stays until it's dismissed.
  if not Server.session_ended { <toasts.ToastList/> }
  <tooltips.Tooltips/>

  // The last title wins, and the screen's may be private.
  if Server.session_ended { <title>"Sign in again"</title> }
}

// Goes around the screens that need no account.
pub view Lobby(children: view()) in Layout { <main class="flow narrow">children()</main> }

// Goes around the screens that need an account.
pub view Shell(children: view()) in Layout {
  live name = await Server.account.my_name()
  live is_librarian = await Server.account.is_librarian()

  task live { await Server.follow_changes() }

  <div class="shell">
    <header>
      <a class="brand" href="/"><Icon name={icons.book_lock}/>"Retranslator’s Library"</a>
      <nav>
        if @is_librarian {
          <a href="/desk" aria-current={current(["desk"])}><Icon name={icons.stamp}/>"Desk"</a>
        }
        <a href="/projects" aria-current={current(["projects"])}>
          <Icon name={icons.pen_line}/>"Projects"
        </a>
        <a href="/catalog" aria-current={current(["catalog", "cataloging", "volumes"])}>
          <Icon name={icons.library_big}/>"Catalog"
        </a>
        if @is_librarian {
          <a href="/people" aria-current={current(["people"])}>
            <Icon name={icons.users}/>"People"
          </a>
        }
      </nav>
      <div class="row">
        <a class="wide-only" href="/account">{@name}</a>
        <a class="narrow-only" href="/account" aria-label="Your password">
          <Icon name={icons.key_round}/>
        </a>
        <button class="ghost small" on.click={Server.sign_out("/")}>"Sign out"</button>
      </div>
    </header>
    <main class="flow">children()</main>
  </div>
}

fn current(sections: [Str]) -> Literal? {
  if sections.has(router.segments().first() else "") { "page" } else { none }
}

// An input and its label. If what's typed is refused, Stet puts the reason after the label, inside
// the div.
pub view Field(label: Str, ...input) {<div><label>{label} <input .../></label></div>}
