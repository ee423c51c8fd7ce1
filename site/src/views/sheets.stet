// The sheets that go out, in the finished pack or in a packet: a cover, and then the signed copies.
import icons { Icon }
import ../rules/details { Detail }
import ../rules/finished
import ../rules/recipients { Recipient }
import ../rules/signatures { SignedCopy }
import ./paper { CleanCopy, Paper, SignatureLine }

// The children are CoverEntry rows. Only the whole pack has no recipient, and it has the seal.
pub view Cover(
  employee: Str,
  recipient: Recipient?,
  is_sample: Bool,
  details: [Detail],
  children: view(),
) {
  <Paper class="cover">
    <div class="title">
      <div>
        <p>"New hire paperwork for"</p>
        <h2>{employee}</h2>
      </div>
      if recipient is some(addressee) {
        <strong class="addressee">"To: {addressee.title}"</strong>
      } else {
        <span class="seal"><Icon name={icons.check}/>"Complete"</span>
      }
    </div>
    if is_sample { <p class="sample">{finished.sample_line}</p> }
    for detail in details { <p class="detail">{detail.line()}</p> }
    <ol>children()</ol>
  </Paper>
}

pub view CoverEntry(title: Str, note: Str) {
  <li><span>{title}</span><small>{note}</small></li>
}

pub view SignedCopies(copies: [SignedCopy]) {
  for signed in copies {
    <Paper class="signed-copy">
      <CleanCopy wording={signed.signature.wording}/>
      <footer><SignatureLine signature={signed.signature}/></footer>
    </Paper>
  }
}
