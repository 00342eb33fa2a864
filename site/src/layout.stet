// What the screens share.
import avatar { Avatar }
import drafts
import widgets/dialog
import widgets/toasts
import ../../src/account
import ./hand { Hand }
import ./sign_in { SignInAgain }

// Goes around every screen, including those that a visitor sees.
pub view Layout(children: view()) {
  <title>"Henna for Every Guest"</title>
  if Server.session_ended { <SignInAgain/> }

  // An invisible screen keeps its typing and its scroll position.
  <div class.signed-out={Server.session_ended}>children()</div>

  // An open dialog would be printed, and a question may have a guest's email address in it.
  <div class="screen-only"><dialog.ConfirmDialog/></div>
  <toasts.ToastList/>

  // The last title wins, and the screen's may be private.
  if Server.session_ended { <title>"Sign in again"</title> }
}

// Goes around the screens that need an account.
pub view Shell(children: view()) in Layout {
  live name = await Server.account.my_name()

  // One guest's reservation can change everyone's size and time.
  task live { await Server.follow_changes() }

  <div class="shell">
    <header>
      <a class="brand" href="/"><Hand size={:medium}/>"Henna for Every Guest"</a>
      <div class="row end">
        <a class="row account" href="/account" aria-label="Your account">
          <Avatar name={@name}/>
          <bdi class="wide-only">{@name}</bdi>
        </a>
        <button class="ghost small" on.click={Server.sign_out("/")}>"Sign out"</button>
      </div>
    </header>
    <main class="flow"><drafts.UnsavedDrafts/>children()</main>
  </div>
}

// Goes around a short form that needs no account.
pub view Plain(children: view()) in Layout { <main class="flow narrow">children()</main> }

// An input and its label. If what's typed is refused, Stet puts the reason after the label, inside
// the div.
pub view Field(label: Str, ...input) {<div><label>{label} <input .../></label></div>}
