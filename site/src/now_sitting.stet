// Who is in the artist's chair, in letters large enough to read with a cone of henna in hand.
import icons { Icon }
import locale
import ../../share/names { isolated }
import ../../src/namesakes { Address }
import ../../src/order { Order, Sitting }
import ./cue_words
import ./expected { Expected }
import ./hand { Hand }
import ./who { Name, Who }

pub view NowSitting(id: Text, order: Order, addresses: List<Address>) {
  live waiting = order.sittings.filter(sitting => not sitting.is_done)

  <section class="card now screen-only">
    if @waiting.first() is some(sitting) and order.cue is some(cue) {
      design = sitting.henna?.design
      <Hand size={design?.size else :grand}/>
      <div class="about">
        <p class="eyebrow">{cue_words.for_artist(cue)}</p>
        <Name who={Who.of_sitting(sitting, addresses)} is_heading/>
        <p>
          "{isolated(design?.name else "The bride's sitting")}, {locale.time(sitting.span.starts)} to {locale.time(sitting.span.ends)}"
        </p>
        <Expected at={sitting.expected}/>
        if @waiting.get(1) is some(next) {
          <p class="muted">
            "Next is {Who.of_sitting(next, addresses).in_sentence()}, at {locale.time(next.span.starts)}."
          </p>
          <Expected at={next.expected}/>
        }
      </div>
      <FinishButton key={sitting.number} id={id} sitting={sitting}/>
    } else {
      <h2>"Everyone has had her turn"</h2>
    }
  </section>
}

// It waits a second, so that a press that was meant for the sitting before can't finish this one.
view FinishButton(id: Text, sitting: Sitting) {
  var is_ready = false
  task get_ready {
    await sleep(1s)
    @is_ready = true
  }

  <button
    class="primary"
    aria-label="Finish {sitting.name}'s sitting"
    disabled={not @is_ready}
    on.click={await Server.order.set_done(id, sitting.number, true)}
  >
    <Icon name={icons.check}/>"Finish"
  </button>
}
