// The whole evening, for the host and the artist.
import icons { Icon }
import ../../src/namesakes { Address }
import ../../src/order { Order }
import ./catch_up { CatchUpButton }
import ./cue_words { BreakNotice }
import ./expected { FinishNotice }
import ./host_tools { HostButtons }
import ./now_sitting { NowSitting }
import ./order_table { OrderTable }
import ./stage_notice { StageButton, StageNotice }
import ./timeline { Timeline }

pub view OrderView(id: Text, order: Order, is_host: Bool, addresses: List<Address>) {
  live guests = order.sittings.filter_map(sitting => sitting.henna)

  <StageNotice stage={order.stage}>
    if is_host {
      <StageButton id={id} order={order}/>
      <CatchUpButton id={id} order={order} addresses={addresses}/>
    }
  </StageNotice>
  if order.finish is some(finish) { <FinishNotice finish={finish}/> }
  if order.stage is :begun {
    <BreakNotice until={order.break_until}/>
    <NowSitting id={id} order={order} addresses={addresses}/>
  }
  <section class="card stack" aria-label="The evening at a glance">
    <dl class="stats">
      <div><dt>"Guests"</dt><dd>"{@guests.size}"</dd></div>
      <div>
        <dt>"Stepped down"</dt><dd>"{@guests.count(henna => henna.design != henna.asked)}"</dd>
      </div>
      <div><dt>"Minutes spare"</dt><dd>"{order.spare_minutes}"</dd></div>
      <div><dt>"Room for more"</dt><dd>"{order.places_left}"</dd></div>
    </dl>
    <Timeline order={order}/>
  </section>
  <section class="order-section">
    <div class="row">
      <h2>"The order"</h2>
      <div class="row end screen-only">
        <button class="ghost" on.click={Window.print()}><Icon name={icons.printer}/>"Print"</button>
        if is_host {
          <HostButtons id={id} order={order} addresses={addresses}/>
        }
      </div>
    </div>
    <OrderTable id={id} order={order} is_host={is_host} addresses={addresses}/>
    if @guests.is_empty() {
      <p class="empty">
        "No guest has reserved yet. "
        if is_host { <a href="/nights/{id}/guests">"Send the invitation"</a> }
      </p>
    }
  </section>
}
