// The finished pack as one HTML file, which opens anywhere without this page.
import markup
import zone
import ./company
import ./finished { FinishedPack }
import ./pack { Signature }

const head: Html = embed "pack_file.html"

pub fn name(pack: FinishedPack) -> Text { "New hire pack - {pack.employee}.html" }

pub fn contents(pack: FinishedPack) -> Html {
  entries = pack.copies.map(signed => entry(signed.signature))
  sheets = pack.copies.map(signed => sheet(signed.signature))
  """
    <!doctype html>
    <html lang="en">
    <head>{head}<title>New hire paperwork for {pack.employee}</title></head>
    <body>
    <article>
    <header>{company.name}</header>
    <h1>New hire paperwork for {pack.employee}</h1>
    <ol>{entries}</ol>
    </article>
    {sheets}
    </body>
    </html>
    """
}

fn entry(signature: Signature) -> Html { "<li>{signature.wording.title}</li>" }

// The file may be read in any time zone, so it gives times in UTC.
fn sheet(signature: Signature) -> Html {
  var sections = List<Html>()
  for section in signature.wording.sections {
    sections.push("<h3>{section.heading}</h3><p>{section.body}</p>\n")
  }

  signed_at = zone.format("%B %-d, %Y, at %H:%M UTC", signature.signed_at)
  """
    <article>
    <header>{company.name}</header>
    <h2>{signature.wording.title}</h2>
    {sections}
    <p class="signature">{signature.name}</p>
    <small>Signed {signed_at}</small>
    </article>
    """
}
