// A night's main screen. The server sends each person only her own kind of page.
import ../../src/nights
import ./guest_page { GuestView }
import ./night_layout { NightLayout }

view NightScreen(id: Text) at "/nights/{id}" in NightLayout {
  live page = await Server.nights.page(id)

  if @page is some(guest_page) { <GuestView id={id} page={guest_page}/> }
}
