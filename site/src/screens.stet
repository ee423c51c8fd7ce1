// The screen is named in the query string, so that any host of plain files can serve the page.
import router
import ./rules/documents { Document }
import ./rules/facts { Fact }

pub type Screen = desk | document(Document) | answers | finished | hand_in

pub live showing = named(router.query("open") else "")
pub live linked_blank = Fact.from_name(router.query("blank") else "")

fn named(name: Str) -> Screen {
  if Document.from_name(name) is some(document) { return :document(document) }
  match name {
    "answers" => :answers
    "finished" => :finished
    "hand_in" => :hand_in
    else => :desk
  }
}

pub fn link(screen: Screen) -> Href {
  match screen {
    :desk => "?open=desk"
    :document(document) => "?open={document.name}"
    :answers => "?open=answers"
    :finished => "?open=finished"
    :hand_in => "?open=hand_in"
  }
}

pub fn link_to_blank(fact: Fact, document: Document) -> Href {
  "?open={document.name}&blank={fact.name}"
}
