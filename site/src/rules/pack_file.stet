// The finished pack, or a packet, as one HTML file, which opens anywhere without this page.
import markup
import zone
import ./bundle { Bundle, sample_line }
import ./clauses { Section }
import ./company
import ./details { Detail }
import ./finished { FinishedPack }
import ./packet { CoverLine, Packet }
import ./signatures { Signature }

const head: Html = embed "pack_file.html"

pub fn name(pack: FinishedPack) -> Text { "New hire pack - {pack.bundle.employee}.html" }

pub fn packet_name(packet: Packet) -> Text {
  "New hire pack - {packet.bundle.employee} - {packet.recipient.title}.html"
}

// Html escapes any text by itself. This names that, so that the claims here can follow it.
fn escaped(text: Str) -> Html { "{text}" }

spec fn between(open: Str, text: Str, close: Str) -> [u8] {
  open.bytes + escaped(text).text().bytes + close.bytes
}

spec fn written_section(section: Section) -> [u8] {
  between("<h3>", section.heading, "</h3>") + between("<p>", section.body, "</p>\n")
}

spec fn written_detail(detail: Detail) -> [u8] {
  between("<p class=\"detail\">", detail.line(), "</p>")
}

// The title and each heading and paragraph that she signed, with her name straight after them.
spec fn written_out(signature: Signature) -> [u8] {
  opaque
  between("<h2>", signature.wording.title, "</h2>\n")
    + signature.wording.sections.flat_map(written_section)
    + between("\n<p class=\"signature\">", signature.name, "</p>")
}

pub fn contents(pack: FinishedPack) -> Html {
  // The file has the whole of every signed copy.
  claim every signed in pack.bundle.copies {
    result.text().bytes.contains(written_out(signed.signature))
  }

  // It has each of the cover's details whole, in order, and as plain text.
  claim result.text().bytes.contains(pack.bundle.details.flat_map(written_detail))

  // A sample never leaves the page without saying that it's one.
  claim if pack.bundle.is_sample {
    result.text().bytes.contains(escaped(sample_line).text().bytes)
  }

  entries = pack.bundle.copies.map(signed => entry(signed.signature))
  file(pack.bundle, "{detail_lines(pack.bundle.details)}<ol>{entries}</ol>")
}

pub fn packet_contents(packet: Packet) -> Html {
  claim every signed in packet.bundle.copies {
    result.text().bytes.contains(written_out(signed.signature))
  }

  claim result.text().bytes.contains(packet.bundle.details.flat_map(written_detail))
  claim if packet.bundle.is_sample {
    result.text().bytes.contains(escaped(sample_line).text().bytes)
  }

  entries = packet.lines.map(line => marked_entry(line))
  addressee: Html = "<p class=\"recipient\">To: {packet.recipient.title}</p>"
  file(packet.bundle, "{addressee}{detail_lines(packet.bundle.details)}<ol>{entries}</ol>")
}

// `listing` is the part of the cover that says what's in the file.
fn file(bundle: Bundle, listing: Html) -> Html {
  claim every signed in bundle.copies {
    result.text().bytes.contains(written_out(signed.signature))
  }

  claim result.text().bytes.contains(listing.text().bytes)
  claim if bundle.is_sample {
    result.text().bytes.contains(escaped(sample_line).text().bytes)
  }

  var notice: Html = ""
  if bundle.is_sample { notice = "<p class=\"sample\">{escaped(sample_line)}</p>" }

  var sheets: Html = ""
  for at, signed in bundle.copies {
    invariant every done in bundle.copies[..at] {
      sheets.text().bytes.contains(written_out(done.signature))
    }

    sheets.add(sheet(signed.signature))
  }

  """
    <!doctype html>
    <html lang="en">
    <head>{head}<title>New hire paperwork for {bundle.employee}</title></head>
    <body>
    <article>
    <header>{company.name}</header>
    <h1>New hire paperwork for {bundle.employee}</h1>
    {notice}
    {listing}
    </article>
    {sheets}
    </body>
    </html>
    """
}

fn detail_lines(shown: [Detail]) -> Html {
  claim result.text().bytes == shown.flat_map(written_detail)

  var html: Html = ""
  for detail in shown { html.add("<p class=\"detail\">{escaped(detail.line())}</p>") }

  html
}

fn entry(signature: Signature) -> Html { "<li>{signature.wording.title}</li>" }

fn marked_entry(line: CoverLine) -> Html {
  "<li>{line.document.title}: <i>{line.mark.describe(written_time)}</i></li>"
}

// The file may be read in any time zone, so it gives times in UTC.
fn written_time(moment: Moment) -> Text { zone.format("%B %-d, %Y, at %H:%M UTC", moment) }

fn sheet(signature: Signature) -> Html {
  claim result.text().bytes.contains(written_out(signature))

  """
    <article>
    <header>{company.name}</header>
    {signed_text(signature)}
    <small>Signed {written_time(signature.signed_at)}</small>
    </article>
    """
}

fn signed_text(signature: Signature) -> Html {
  claim result.text().bytes == written_out(signature)

  """
    <h2>{escaped(signature.wording.title)}</h2>
    {paragraphs(signature.wording.sections)}
    <p class="signature">{escaped(signature.name)}</p>
    """
}

fn paragraphs(sections: [Section]) -> Html {
  claim result.text().bytes == sections.flat_map(written_section)

  var html: Html = ""
  for section in sections {
    html.add("<h3>{escaped(section.heading)}</h3><p>{escaped(section.body)}</p>\n")
  }

  html
}
