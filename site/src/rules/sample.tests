import ./model { Model, nothing, replies }

test "whatever she has chosen so far, just the rest of her own pack is made up" {
  var pack = Pack(), expected = Model {}, chosen = List<Fact>()
  for fact in [Fact.role, :workplace, :pay_method] {
    reply = each(replies(fact) + [nothing()])
    pack.answer(fact, reply.typed)
    if reply.is_good { chosen.push(fact) }

    // The sample makes the same choices as the model's first replies.
    expected.given[fact] = if reply.is_good { reply } else { replies(fact)[0] }
  }

  asked = expected.needed().flat_map(document => expected.questions(document))
  filled = fill_empty(edit pack)
  for fact in Fact.all {
    expect pack.answers.has(fact) == asked.has(fact)
    expect filled.count(other => other == fact) == Int(asked.has(fact) and not chosen.has(fact))
  }
}
