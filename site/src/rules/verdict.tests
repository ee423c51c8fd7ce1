import ./pack { signed_pack }
import ./record { Delivery, Record }
import ./signatures { SignedCopy }

fn with_manager_holding(held: [Document]) -> Pack {
  var pack = signed_pack()
  copies = held.map(document => SignedCopy {
    document,
    signature: pack.signatures.get(document) else panic("the sample is signed"),
  })

  pack.set_record(:manager, Record { delivery: Delivery { copies, handed_in_at: Moment.epoch() } })
  pack
}

test "a recipient that holds nothing is waiting, unless none of its documents applies" {
  var pack = each(Pack(), with_manager_holding([]))
  expect of(pack, :manager) == :not_handed_in
  pack.answer(:workplace, "office")
  expect of(pack, :manager) == :nothing_to_hand_in and of(pack, :hr) == :not_handed_in
}

test "a copy that's reworded, no longer needed or missing puts it out of date" {
  var pack = with_manager_holding([:safety, :remote])
  pack.answer(:dependents, "2")
  expect of(pack, :manager) == :up_to_date and differences(pack, :manager) == []
  pack.answer(:workspace, "Spare room")
  expect of(pack, :manager) == :out_of_date and differences(pack, :manager) == [:remote]
  pack.answer(:workplace, "office")
  expect of(pack, :manager) == :out_of_date and differences(pack, :manager) == [:safety, :remote]

  lacking = with_manager_holding([:remote])
  expect of(lacking, :manager) == :out_of_date and differences(lacking, :manager) == [:safety]
}
