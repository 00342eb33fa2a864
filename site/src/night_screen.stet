// A night's main screen. The server sends each person only her own kind of page.
import ../../src/namesakes
import ../../src/nights
import ./guest_page { GuestView }
import ./night_layout { NightLayout }
import ./order_page { OrderView }

view NightScreen(id: Text) at "/nights/{id}" in NightLayout {
  live page = await Server.nights.page(id)
  live addresses = await Server.namesakes.addresses(id)

  match @page {
    :whole(order, may_manage) => <OrderView
      id={id}
      order={order}
      is_host={may_manage}
      addresses={@addresses}
    />
    :own(guest_page) => <GuestView id={id} page={guest_page}/>
  }
}
