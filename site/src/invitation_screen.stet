// Where an invitation link leads. Signing in or joining comes back to this address.
import locale
import router
import ../../share/names { isolated }
import ../../src/invitations
import ./layout { Layout }
import ./sign_in { SignInForm }
import ./welcome { Doorway }

view InvitationScreen(id: Text, code: Text) at "/join/{id}/{code}" in Layout {
  live link = await Server.invitations.open(id, code)
  live invitation = @link.invitation

  <title>"{isolated(@invitation.bride)}'s henna night"</title>
  <Doorway>
    view greeting() {
      <p class="eyebrow">"{isolated(@invitation.host)} invites you to"</p>
      <h1>"{isolated(@invitation.bride)}'s henna night"</h1>
      <p>{locale.date(@invitation.date, :full)}</p>
    }
    if not @link.is_signed_in {
      <SignInForm/>
    } else if @link.has_joined {
      <div class="card stack">
        <h2>"You're already in"</h2>
        <a class="button primary" href="/nights/{id}">"Go to the night"</a>
      </div>
    } else {
      <div class="card stack">
        <h2>"Marhba, welcome"</h2>
        <p>"Accept, and you can choose a design and reserve your turn with the artist."</p>
        <button
          class="primary"
          on.click={
            await Server.invitations.accept(id, code)
            router.replace("/nights/{id}")
          }
        >
          "Accept the invitation"
        </button>
      </div>
    }
    <p class="muted invitation-note">
      "If someone else there has the same name as you, the host may see your email address."
    </p>
  </Doorway>
}
