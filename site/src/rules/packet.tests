import ./pack { filled_pack, sign_as, signed_pack }
import ./record { Record }
import ./signatures { Signature }

pub fn ready_packet(pack: Pack, recipient: Recipient) -> Packet {
  make(pack, recipient) else panic("the packet is ready")
}

// The signed sample, with each of the three packets recorded.
pub fn all_handed_in() -> Pack {
  var pack = signed_pack()
  for recipient in Recipient.all {
    var record = Record { taken_out: ready_packet(pack, recipient).bundle.copies }
    _ = record.hand_in(Moment.epoch())
    pack.set_record(recipient, record)
  }

  pack
}

fn marks(packet: Packet) -> List<(Document, Mark)> {
  packet.lines.map(line => (line.document, line.mark))
}

test "a packet waits for its own documents, and not for the rest of the pack" {
  var pack = filled_pack()
  sign_as(edit pack, :safety, "Maya Okafor")
  expect make(pack, :manager) is none and outstanding(pack, :manager) == [:remote]
  sign_as(edit pack, :remote, "Maya Okafor")
  expect ready_packet(pack, :manager).bundle.copies.map(signed => signed.document)
    == [:safety, :remote]
  expect marks(ready_packet(pack, :manager)) == [(:safety, :new), (:remote, :new)]
  expect make(pack, each(Recipient.payroll, :hr)) is none
}

test "the cover compares each document with the copy that's held" {
  var pack = all_handed_in()
  pack.answer(:role, "driver")
  for document in outstanding(pack, :hr) {
    wording = document.wording(pack.answers)
    signed_at = Moment.epoch() + 1h
    pack.sign(document, Signature { name: "Maya Okafor", signed_at, wording })
  }

  expect marks(ready_packet(pack, :hr)) == [
    (:offer, :replaces(Moment.epoch())),
    (:emergency, :unchanged),
    (:secrets, :no_longer_applies),
    (:vehicle, :replaces(Moment.epoch())),
  ]
}

test "a packet that's only a cover needs her name, and is a sample just if that's made up" {
  var pack = all_handed_in()
  pack.answer(:workplace, "office")
  expect ready_packet(pack, :manager).bundle.copies == []
    and ready_packet(pack, :manager).bundle.is_sample
  pack.keep(:legal_name)
  expect not ready_packet(pack, :manager).bundle.is_sample
  pack.answer(:legal_name, each("", "?"))
  expect make(pack, :manager) is none
}

test "a recipient with nothing to hand in has no packet" {
  var pack = signed_pack()
  pack.answer(:workplace, "office")
  expect make(pack, :manager) is none
}
