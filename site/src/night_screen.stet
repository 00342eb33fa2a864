// A night's main screen. The server sends each person only her own kind of page.
import ../../src/nights
import ./guest_page { GuestView }
import ./night_layout { NightLayout }
import ./order_page { OrderView }

view NightScreen(id: Text) at "/nights/{id}" in NightLayout {
  live page = await Server.nights.page(id)

  match @page {
    :whole(order, may_manage) => <OrderView id={id} order={order} is_host={may_manage}/>
    :own(guest_page) => <GuestView id={id} page={guest_page}/>
  }
}
