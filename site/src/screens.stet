// The screen is named in the query string, so that any host of plain files can serve the page.
import router
import ./rules/documents { Document }

pub type Screen = document(Document) | finished

pub live showing = named(router.query("open") else "")

fn named(name: Str) -> Screen {
  if name == "finished" { :finished } else { :document(Document.from_name(name) else :offer) }
}

pub fn link(screen: Screen) -> Href {
  match screen {
    :document(document) => "?open={document.name}"
    :finished => "?open=finished"
  }
}
