import ./pack { signed_pack }

fn copy_of(document: Document) -> List<SignedCopy> {
  [SignedCopy { document, signature: signed_pack().signatures.get(document) else panic("signed") }]
}

fn held_documents(record: Record) -> List<Document> {
  Document.all.filter(document => record.held(document) is not none)
}

test "handing in records the last packet that was taken out, once, in place of what was held" {
  var record = Record {}
  expect record.hand_in(Moment.epoch()) is none
  record.take_out(copy_of(:offer))
  record.take_out(copy_of(:tax))
  expect not record.holds_anything()
  expect record.hand_in(Moment.epoch()) is not none and held_documents(record) == [:tax]
  expect record.hand_in(Moment.epoch()) is none and held_documents(record) == [:tax]

  record.take_out([])
  expect record.hand_in(Moment.epoch()) is not none and not record.holds_anything()
}

test "Undo brings back what was held, but not over a later packet or into an erased pack" {
  var record = Record { taken_out: copy_of(:offer) }
  _ = record.hand_in(Moment.epoch())
  record.take_out([])
  receipt = record.hand_in(Moment.epoch()) else panic("a cover was waiting")
  record.take_out(copy_of(:tax))
  record.take_back(receipt)
  expect held_documents(record) == [:offer] and record.taken_out == copy_of(:tax)

  var erased = Record {}
  erased.take_back(receipt)
  expect erased == Record {}
}
