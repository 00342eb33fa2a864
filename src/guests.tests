import test_tabs { css }
import server/scenarios { becomes_true }
import ./invitations
import ./main { play }
import ./nights
import ./sample_nights { hosted_night }
import ./scenes { artist_for, guest_asking, guest_id, tab_of }

with scenarios

test "the host copies the link, and replaces it" with test_tabs {
  play(() => {
    night = hosted_night()
    (old_code, tab) = (night.code(), tab_of(night, "Hind"))
    tab.click("Guests")
    expect tab.is_visible("Nobody has accepted yet.")
    tab.click("Copy the link")
    expect tab.attribute(css("a[target]"), "href")
      == "https://wa.me/?text=https%3A%2F%2Fpage.test%2Fjoin%2F{night.id}%2F{old_code}"
    expect tab.copied() == tab.value("Invitation link")
    expect tab.value("Invitation link").ends_with("/join/{night.id}/{old_code}")

    amal = night.guest("Amal")
    tab.click("Replace the link")
    tab.click("Replace")
    expect tab.value("Invitation link").ends_with("/join/{night.id}/{night.code()}")
    expect amal.open_tab("/join/{night.id}/{old_code}")
      .is_visible("That invitation no longer works. Ask the host for a new link.")
    expect amal.send(Server.nights.one(night.id)).role is :guest
  })
}

test "the host names the artist, and there's only ever one" with test_tabs {
  play(() => {
    night = hosted_night()
    (amal, naima) = (artist_for(night, "Amal"), night.guest("Naima"))
    _ = guest_asking(night, "Badia", :small)
    tab = tab_of(night, "Hind", screen: "/guests")
    expect not tab.is_visible("Make Badia the artist")
    tab.click("Make Naima the artist")
    expect tab.texts(css(".list small")) == ["No turn yet", "The artist", "Has a turn"]
    expect amal.send(Server.nights.one(night.id)).role is :guest
    expect naima.send(Server.nights.one(night.id)).role is :artist
    tab.click("Make Naima a guest")
    expect naima.send(Server.nights.one(night.id)).role is :guest
    expect night.host.send(Server.guests.name_artist(night.id, "a-stranger")) fails e
      and e.kind is :invalid
  })
}

test "someone who is removed loses the night, and can't come back by her link" with test_tabs {
  play(() => {
    night = hosted_night()
    (amal, old_code) = (night.guest("Amal"), night.code())
    (her_tab, tab) = (tab_of(night, "Amal"), tab_of(night, "Hind", screen: "/guests"))
    tab.click("Remove Amal")
    tab.click("Remove")
    expect becomes_true(
      5s,
      () => her_tab.is_visible("That night has been deleted, or you aren't on its guest list."),
    )
    expect amal.send(Server.invitations.accept(night.id, old_code)) fails e and e.kind is :not_found
    expect amal.send(Server.nights.mine()).is_empty()
  })
}

test "a guest or the artist can't manage the guests or the night" {
  play(() => {
    night = hosted_night()
    person = if each(true, false) { night.guest("Amal") } else { artist_for(night, "Amal") }
    (id, her_id) = (night.id, guest_id(night, "Amal"))
    setup = night.host.send(Server.nights.setup_of(id))
    replies = [
      person.post_call(Server.guests.list(id)),
      person.post_call(Server.guests.name_artist(id, her_id)),
      person.post_call(Server.guests.replace_link(id)),
      person.post_call(Server.guests.remove(id, her_id)),
      person.post_call(Server.nights.setup_of(id)),
      person.post_call(Server.nights.update(id, calls.Edit.of(setup, setup))),
      person.post_call(Server.nights.delete(id)),
    ]
    for reply in replies {
      expect reply.status() == 403 and reply.contains("Only the host can do that.")
    }
  })
}
