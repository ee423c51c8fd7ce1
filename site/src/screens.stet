// The screen is named in the query string, so that any host of plain files can serve the page.
import router
import ./rules/documents { Document }

pub type Screen = desk | document(Document) | answers | finished

pub live showing = named(router.query("open") else "")

fn named(name: Str) -> Screen {
  if Document.from_name(name) is some(document) { return :document(document) }
  match name {
    "answers" => :answers
    "finished" => :finished
    else => :desk
  }
}

pub fn link(screen: Screen) -> Href {
  match screen {
    :desk => "?open=desk"
    :document(document) => "?open={document.name}"
    :answers => "?open=answers"
    :finished => "?open=finished"
  }
}
