import test_tabs { css, open_blank_tab, open_tab }
import server/scenarios { anonymous }
import ./account { join_by_form, joined, sign_in_by_form }
import ./guests
import ./main { play }
import ./nights
import ./sample_nights { hosted_night }

with scenarios

test "someone with no account follows the link, joins, and finds the night" with test_tabs {
  play(() => {
    night = hosted_night()
    tab = open_tab("/join/{night.id}/{night.code()}")
    expect tab.texts(css(".greeting :is(p, h1)"))
      == ["Hind invites you to", "Salma's henna night", "Saturday, March 6, 2027"]
    notice = "If someone else there has the same name as you, the host may see your email address."
    expect tab.is_visible(notice)
    join_by_form(tab, "Amal")
    expect tab.is_visible(notice)
    tab.click("Accept the invitation")
    expect tab.address() == "/nights/{night.id}"
    expect tab.texts(css(".facts li")) == ["Saturday, March 6, 2027", "7:00 PM to 9:00 PM"]
    tab.visit("/")
    expect tab.is_visible("You're a guest")
  })
}

test "a guest who is abroad is shown the party's clocks" with test_tabs {
  play(() => {
    night = hosted_night()
    (_, tab) = (night.guest("Amal"), open_blank_tab())
    tab.set_time_zone("Asia/Tokyo")
    tab.visit("/nights/{night.id}")
    sign_in_by_form(tab, "Amal", "a-password")
    expect tab.is_visible("7:00 PM to 9:00 PM, UTC time")
  })
}

test "accepting twice, or one's own invitation, changes nothing" {
  play(() => {
    night = hosted_night()
    for person in [night.guest("Amal"), night.host] {
      person.send(Server.invitations.accept(night.id, night.code()))
    }

    expect night.host.send(Server.guests.list(night.id)).guests.map(guest => guest.name) == ["Amal"]
  })
}

test "knowing a night's id isn't enough to see it or join it" {
  play(() => {
    (night, stranger, code) = (hosted_night(), joined("Rim"), each("", "a-guess"))
    expect anonymous().send(Server.invitations.open(night.id, code)) fails e
      and e.kind is :not_found
    expect stranger.send(Server.invitations.accept(night.id, code)) fails e and e.kind is :not_found
    expect stranger.send(Server.nights.one(night.id)) fails e and e.kind is :not_found
  })
}
