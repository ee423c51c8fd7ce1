// The finished pack as one HTML file, which opens anywhere without this page.
import markup
import zone
import ./clauses { Section }
import ./company
import ./finished { FinishedPack }
import ./pack { Signature }

const head: Html = embed "pack_file.html"

pub fn name(pack: FinishedPack) -> Text { "New hire pack - {pack.employee}.html" }

// Html escapes any text by itself. This names that, so that the claims here can follow it.
fn escaped(text: Str) -> Html { "{text}" }

spec fn between(open: Str, text: Str, close: Str) -> [u8] {
  open.bytes + escaped(text).text().bytes + close.bytes
}

spec fn written_section(section: Section) -> [u8] {
  between("<h3>", section.heading, "</h3>") + between("<p>", section.body, "</p>\n")
}

// The title and each heading and paragraph that she signed, with her name straight after them.
spec fn written_out(signature: Signature) -> [u8] {
  opaque
  between("<h2>", signature.wording.title, "</h2>\n")
    + signature.wording.sections.flat_map(written_section)
    + between("\n<p class=\"signature\">", signature.name, "</p>")
}

pub fn contents(pack: FinishedPack) -> Html {
  // The file has the whole of every signed copy.
  claim every signed in pack.copies { result.text().bytes.contains(written_out(signed.signature)) }

  // A sample never leaves the page without saying that it's one.
  claim if pack.is_sample {
    result.text().bytes.contains(escaped(finished.sample_line).text().bytes)
  }

  var notice: Html = ""
  if pack.is_sample {
    notice = "<p class=\"sample\">{escaped(finished.sample_line)}</p>"
  }

  entries = pack.copies.map(signed => entry(signed.signature))
  var sheets: Html = ""
  for at, signed in pack.copies {
    invariant every done in pack.copies[..at] {
      sheets.text().bytes.contains(written_out(done.signature))
    }

    sheets.add(sheet(signed.signature))
  }

  """
    <!doctype html>
    <html lang="en">
    <head>{head}<title>New hire paperwork for {pack.employee}</title></head>
    <body>
    <article>
    <header>{company.name}</header>
    <h1>New hire paperwork for {pack.employee}</h1>
    {notice}
    <ol>{entries}</ol>
    </article>
    {sheets}
    </body>
    </html>
    """
}

fn entry(signature: Signature) -> Html { "<li>{signature.wording.title}</li>" }

// The file may be read in any time zone, so it gives times in UTC.
fn sheet(signature: Signature) -> Html {
  claim result.text().bytes.contains(written_out(signature))

  signed_at = zone.format("%B %-d, %Y, at %H:%M UTC", signature.signed_at)
  """
    <article>
    <header>{company.name}</header>
    {signed_text(signature)}
    <small>Signed {signed_at}</small>
    </article>
    """
}

fn signed_text(signature: Signature) -> Html {
  claim result.text().bytes == written_out(signature)

  """
    <h2>{escaped(signature.wording.title)}</h2>
    {paragraphs(signature.wording.sections)}
    <p class="signature">{escaped(signature.name)}</p>
    """
}

fn paragraphs(sections: [Section]) -> Html {
  claim result.text().bytes == sections.flat_map(written_section)

  var html: Html = ""
  for section in sections {
    html.add("<h3>{escaped(section.heading)}</h3><p>{escaped(section.body)}</p>\n")
  }

  html
}
