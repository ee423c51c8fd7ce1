import ./pack { filled_pack, sign_as, signed_pack }

expect finish(Pack()) is none
expect finish(filled_pack()) is none
expect finish(signed_pack())?.bundle.employee == "Maya Okafor"

test "a correction takes the finished pack away until its documents are signed again" {
  var pack = signed_pack()
  pack.answer(:dependents, "2")
  expect finish(pack) is none and outstanding(pack) == [:tax]
  sign_as(edit pack, :tax, "Maya Okafor")
  expect finish(pack)?.bundle.copies.size == 8
}
