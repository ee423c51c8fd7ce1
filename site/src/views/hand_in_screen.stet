// Each recipient's packet, what it's waiting for, and whether its copies are up to date.
import icons { Icon }
import locale
import ../handing_in
import ../printer { Printer }
import ../rules/documents { Document }
import ../rules/packet { Mark, Packet }
import ../rules/recipients { Recipient }
import ../rules/verdict
import ../screens
import ../state
import ./doubt_notes { RecipientDoubts }
import ./outstanding { SignOrFillIn }
import ./review { Review }
import ./sheets { Cover, CoverEntry, SignedCopies }
import ./status { StatusLabel }

pub view HandInScreen() {
  // The recipient whose packet takes the screen's place on paper.
  var printing: Recipient? = none

  live printed = if @printing is some(recipient) {
    packet.make(state.current, recipient)
  } else {
    none
  }

  action print_newest(recipient: Recipient) {
    skip if running

    if state.take_out(recipient) is none { return }
    @printing = recipient
    await next_draw()
    Printer.print()
  }

  // A phone may lay the sheets out again after `print` returns, so they stay until she's back.
  task put_packet_away {
    run while @printing is not none

    await Window.wait_for(["pointerdown", "keydown"])
    @printing = none
  }

  <title>"Hand in"</title>
  if @printed is some(shown) { <PrintedPacket shown={shown}/> }
  <main class="column hand-in" class.screen-only={@printed is not none}>
    <hgroup>
      <h1 tabindex="-1" autofocus>"Hand in"</h1>
      <p>
        "Each packet has just that recipient's documents. This page sends nothing, so you hand them in yourself."
      </p>
    </hgroup>
    for recipient in Recipient.all {
      <RecipientCard recipient={recipient} on.print={print_newest(recipient)}/>
    }
  </main>
}

view PrintedPacket(shown: Packet) {
  <div class="printed-packet">
    <Cover bundle={shown.bundle} recipient={shown.recipient}>
      for line in shown.lines {
        <CoverEntry title={line.document.title} note={describe(line.mark)}/>
      }
    </Cover>
    <SignedCopies copies={shown.bundle.copies}/>
  </div>
}

fn describe(mark: Mark) -> Text { mark.describe(moment => locale.date_time(moment)) }

view RecipientCard(recipient: Recipient, on.print) {
  var reviewing: Document? = none

  live id: HtmlName = "to-{recipient.name}"
  live verdict = verdict.of(state.current, recipient)

  fn finish_review() {
    @reviewing = none
    Window.focus(@id)
  }

  <section id={@id} class="recipient" aria-label={recipient.title} tabindex="-1">
    <header>
      <h2>{recipient.title}</h2>
      <strong class="verdict is-{@verdict.name}">{@verdict.label}</strong>
    </header>
    <Held recipient={recipient}/>
    if @verdict == :nothing_to_hand_in {
      <p class="muted">"None of its documents applies to you."</p>
    } else {
      <ul class="contents">
        for document in Document.all {
          <Line recipient={recipient} document={document} on.review={@reviewing = document}/>
        }
      </ul>
      <RecipientDoubts recipient={recipient}/>
      <PacketButtons recipient={recipient} on.print={on.print()}/>
    }
    if state.current.record(recipient).taken_out is not none { <Offer recipient={recipient}/> }
  </section>
  if @reviewing is some(document) {
    <Review document={document} on.cancel={@reviewing = none} on.sign={finish_review()}/>
  }
}

view Held(recipient: Recipient) {
  live record = state.current.record(recipient)
  live differing = verdict.differences(state.current, recipient).map(document => "{document.title}")

  if @record.holds_anything() and @record.delivery is some(delivery) {
    <p class="handed-in">"Handed in {locale.date_time(delivery.handed_in_at)}"</p>
    if not @differing.is_empty() {
      <p class="differing">"Differs from what you handed in: {@differing.join(", ")}."</p>
    }
  }
}

// Has the document's mark on the cover, or else leads to its signature.
view Line(recipient: Recipient, document: Document, on.review) {
  mark = packet.mark(state.current, recipient, document) else return

  if mark == :no_longer_applies or state.current.is_signed(document) {
    <li>
      <span class="document">{document.title}</span>
      <small>{describe(mark)}</small>
    </li>
  } else {
    <li class="waiting">
      <span class="document">{document.title}</span>
      <StatusLabel document={document}/>
      <SignOrFillIn document={document} on.review={on.review()}/>
    </li>
  }
}

view PacketButtons(recipient: Recipient, on.print) {
  live waiting = packet.outstanding(state.current, recipient)

  if packet.make(state.current, recipient) is not none {
    <div class="row">
      <button
        aria-label="Download the packet for {recipient.title}"
        on.click={handing_in.download_newest(recipient)}
      >
        <Icon name={icons.download}/>"Download"
      </button>
      <button aria-label="Print the packet for {recipient.title}" on.click={on.print()}>
        <Icon name={icons.printer}/>"Print"
      </button>
    </div>
  } else if @waiting.is_empty() {
    <p class="left">
      "The packet's cover needs "
      <a href={screens.link_to_blank(:legal_name, :offer)}>"your legal name"</a> "."
    </p>
  } else {
    <p class="left">
      "The packet is waiting for {@waiting.size.with_noun("signature", "signatures")}."
    </p>
  }
}

view Offer(recipient: Recipient) {
  <div class="offer">
    <button
      class="primary"
      aria-label="I've handed this in to {recipient.title}"
      on.click={handing_in.hand_in(recipient)}
    >
      <Icon name={icons.check}/>"I've handed this in"
    </button>
    <small>"This records the packet that you last downloaded or printed, as it was then."</small>
  </div>
}
