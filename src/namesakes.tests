// Guests who share a name.
import test_tabs { BrowserTab, css }
import server/scenarios { TestClient }
import ./account { joined_as }
import ./invitations { Hosted, hosted_night }
import ./main { play }
import ./turns { guest_asking }

with scenarios

fn guest_named(night: Hosted, name: Str, login: Str) -> TestClient {
  guest = joined_as(name, login)
  guest.send(Server.invitations.accept(night.id, night.code()))
  guest
}

// Amal has turn 1. Two Fatimas have joined, and the second has turn 2.
fn night_of_two_fatimas() -> Hosted {
  night = hosted_night()
  _ = (guest_asking(night, "Amal", :large), guest_named(night, "Fatima", "idrissi"))
  guest_named(night, "fatima", "bennani").send(Server.turns.reserve(night.id, :large))
  night
}

test "the host tells two Fatimas apart by their addresses" with test_tabs {
  play(() => {
    night = night_of_two_fatimas()
    tab = night.host.open_tab("/nights/{night.id}/guests")
    expect tab.texts(css(".list :is(.who, .email)"))
      == ["Amal", "Fatima", "idrissi@example.com", "fatima", "bennani@example.com"]
    tab.click("Remove Fatima (idrissi@example.com)")
    expect tab.is_visible("Remove Fatima (idrissi@example.com)?")
    tab.press("escape")

    tab.click("Sitting list")
    expect tab.texts(css(".order :is(.who, .email)"))
      == ["Salma", "Amal", "fatima", "bennani@example.com"]
    tab.click("Change fatima (bennani@example.com)'s turn")
    tab.click("Take off the list")
    expect tab.is_visible("Take fatima (bennani@example.com) off the list?")
  })
}
