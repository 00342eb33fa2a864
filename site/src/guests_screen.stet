// The host's invitation link, and the people who have used it.
import avatar { Avatar }
import browser
import icons { Icon }
import widgets/dialog
import widgets/toasts
import ../../src/guests { Guest }
import ../../src/namesakes
import ./night_layout { NightLayout }
import ./who { Name, Who }

view GuestsScreen(id: Text) at "/nights/{id}/guests" in NightLayout {
  live list = await Server.guests.list(id)
  live addresses = await Server.namesakes.addresses(id)

  <InvitationLink id={id} code={@list.invitation_code}/>
  <div class="card stack">
    <hgroup>
      <h2>"Who has joined"</h2>
      <p>"Once the artist is here, say which one she is, and she'll see the whole order."</p>
    </hgroup>
    if @list.guests.is_empty() { <p class="empty">"Nobody has accepted yet."</p> }
    <ul class="list" tabindex="-1">
      for guest in @list.guests {
        <GuestRow id={id} guest={guest} who={Who.of_guest(guest, @addresses)}/>
      }
    </ul>
  </div>
}

view InvitationLink(id: Text, code: Text) {
  var origin = ""
  task find_origin { @origin = window.location.origin }
  live link = "{@origin}/join/{id}/{code}"

  action copy_link() {
    skip if running

    if await Clipboard.write(@link) {
      toasts.show("The link has been copied.", kind: :success)
    } else {
      toasts.show("The link couldn't be copied. Select it, and copy it yourself.", kind: :warning)
    }
  }

  action replace_link() {
    skip if running

    detail = "The old one will stop working. Those who have joined keep their places."
    if await dialog.confirm("Replace the link?", detail: detail, accept: "Replace") {
      await Server.guests.replace_link(id)
    }
  }

  <div class="card stack">
    <hgroup>
      <h2>"The invitation"</h2>
      <p>"Send this link to your guests and to the artist. Anyone who has it can join."</p>
    </hgroup>
    <input class="invitation-link" aria-label="Invitation link" readonly value={@link}/>
    <div class="row">
      <button class="primary" on.click={copy_link()}>
        <Icon name={icons.link}/>"Copy the link"
      </button>
      <a class="button" href="https://wa.me/?text={@link}" target="_blank" rel="noreferrer">
        <Icon name={icons.message_circle}/>"Send on WhatsApp"
      </a>
      <button class="ghost end" on.click={replace_link()}>"Replace the link"</button>
    </div>
  </div>
}

view GuestRow(id: Text, guest: Guest, who: Who) {
  action remove() {
    skip if running

    is_sure = await dialog.confirm(
      "Remove {who.in_sentence()}?",
      detail: "She loses any turn that she has. The link is replaced too, so send the new one to anyone who hasn't joined yet.",
      accept: "Remove",
      is_destructive: true,
    )
    if is_sure { await Server.guests.remove(id, guest.id) }
  }

  <li>
    <Avatar name={guest.name}/>
    <div>
      <Name who={who} class="who"/>
      <small>
        if guest.is_artist {
          "The artist"
        } else if guest.has_turn {
          "Has a turn"
        } else {
          "No turn yet"
        }
      </small>
    </div>
    if guest.is_artist {
      <button
        class="small screen-only"
        aria-label="Make {who.in_label()} a guest"
        on.click={await Server.guests.name_artist(id, none)}
      >
        "Make guest"
      </button>
    } else if not guest.has_turn {
      <button
        class="small screen-only"
        aria-label="Make {who.in_label()} the artist"
        on.click={await Server.guests.name_artist(id, guest.id)}
      >
        "Make artist"
      </button>
    }
    <button class="ghost icon screen-only" aria-label="Remove {who.in_label()}" on.click={remove()}>
      <Icon name={icons.user_minus}/>
    </button>
  </li>
}
