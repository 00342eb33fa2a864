// Says whether the list is open or final, and gives the host the button that changes that.
import calls { Seen }
import icons { Icon }
import widgets/dialog
import ../../src/hosting
import ../../src/night { Stage }
import ../../src/order { Order }

table headline(stage: Stage) -> Str {
  :open  => "The list is open"
  :final => "The list is final"
  :begun => "The evening has begun"
  :over  => "The evening is over"
}

table meaning(stage: Stage) -> Str {
  :open            => "Sizes and times can still change as guests reserve."
  :final or :begun => "Only the host can change the list now."
  :over            => "Bssaha! May the henna come out dark."
}

pub view StageNotice(stage: Stage, children: view()) {
  <div class="stage" class.settled={stage is not :open}>
    <Icon name={if stage is :open { icons.lock_open } else { icons.lock }}/>
    <p role="status">
      <strong>{headline(stage)}</strong><span class="muted">{meaning(stage)}</span>
    </p>
    <div class="screen-only">children()</div>
  </div>
}

pub view StageButton(id: Text, order: Order) {
  action make_final() {
    skip if running

    // allow(unchecked-edit): she watches the list fill, and this is what it was when she pressed.
    seen = Seen.of(order.sittings)
    detail = "Guests will no longer be able to reserve, change or give up a turn. You'll still be able to change the list."
    if await dialog.confirm("Make the list final?", detail: detail, accept: "Make it final") {
      await Server.hosting.make_final(id, seen)
    }
  }

  action reopen() {
    skip if running

    var detail = "Guests will be able to reserve again, so anyone's size and time may change."
    if order.sittings.any(sitting => sitting.has_left) {
      detail += " The turns of those who have left will be taken off."
    }

    if await dialog.confirm("Reopen the list?", detail: detail, accept: "Reopen it") {
      await Server.hosting.reopen(id)
    }
  }

  match order.stage {
    :open => <button class="primary" on.click={make_final()}>"Make the list final"</button>
    :final => <button on.click={reopen()}>"Reopen the list"</button>
    :begun | :over => {}
  }
}
