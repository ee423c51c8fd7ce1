import ./facts { Fact }
import ./pack { filled_pack, sign_as, signed_pack }
import ./sample

expect finish(Pack()) is none
expect finish(filled_pack()) is none
expect finish(signed_pack())?.employee == "Maya Okafor"

test "a correction takes the finished pack away until its documents are signed again" {
  var pack = signed_pack()
  pack.answer(:dependents, "2")
  expect finish(pack) is none and outstanding(pack) == [:tax]
  sign_as(edit pack, :tax, "Maya Okafor")
  expect finish(pack)?.copies.size == 8
}

// This model knows nothing about wording. It lists by hand which documents mention each topic, and
// remembers which of a topic's two answers each one was signed with.
table Topic  | fact: Fact  | other: Str      | mentions: [Document] {
  role       | :role       | "driver"        | [:offer, :secrets, :vehicle]
  workplace  | :workplace  | "home"          | [:offer, :safety, :remote]
  phone      | :phone      | "2065550100"    | [:emergency, :vehicle, :remote]
  email      | :email      | "m@example.org" | [:emergency, :payroll]
  birth_date | :birth_date | ""              | [:emergency, :tax, :vehicle]
}

type Step = switch(Topic) | sign(Document)

test "the pack agrees with a model that only tracks answers" (steps: List<Step>) {
  var pack = signed_pack(), switched = Set<Topic>(), signed_with = Map<Document, List<Topic>>()
  for step in steps {
    match step {
      :switch(topic) => {
        if not switched.add(topic) { _ = switched.swap_remove(topic) }
        pack.answer(
          topic.fact,
          if switched.has(topic) { topic.other } else { sample.answer(topic.fact) },
        )
      }
      :sign(document) => {
        _ = sign_as(edit pack, document, "Maya Okafor") catch _ {}
        topics = switched_in(document, switched)
        if is_needed(document, switched) and not topics.has(:birth_date) {
          signed_with[document] = topics
        }
      }
    }

    needed = Document.all.filter(document => is_needed(document, switched))
    unsigned = needed.filter(
      document => (signed_with.get(document) else []) != switched_in(document, switched)
    )
    expect outstanding(pack) == unsigned
    match finish(pack) {
      some(done) =>
        expect unsigned.is_empty() and done.copies.map(signed => signed.document) == needed
      none => expect not unsigned.is_empty()
    }
  }
}

fn switched_in(document: Document, switched: Set<Topic>) -> List<Topic> {
  Topic.all.filter(topic => switched.has(topic) and topic.mentions.has(document))
}

fn is_needed(document: Document, switched: Set<Topic>) -> Bool {
  match document {
    :secrets => not switched.has(:role)
    :safety => not switched.has(:workplace)
    else => true
  }
}
