// The sheets that go out, in the finished pack or in a packet: a cover, and then the signed copies.
import icons { Icon }
import ../rules/bundle { Bundle, sample_line }
import ../rules/recipients { Recipient }
import ../rules/signatures { SignedCopy }
import ./paper { CleanCopy, Paper, SignatureLine }

// The children are CoverEntry rows. Only the whole pack has no recipient, and it has the seal.
pub view Cover(bundle: Bundle, recipient: Recipient?, children: view()) {
  <Paper class="cover">
    <div class="title">
      <div>
        <p>"New hire paperwork for"</p>
        <h2>{bundle.employee}</h2>
      </div>
      if recipient is some(addressee) {
        <strong class="addressee">"To: {addressee.title}"</strong>
      } else {
        <span class="seal"><Icon name={icons.check}/>"Complete"</span>
      }
    </div>
    if bundle.is_sample { <p class="sample">{sample_line}</p> }
    for detail in bundle.details { <p class="detail">{detail.line()}</p> }
    <ol>children()</ol>
  </Paper>
}

pub view CoverEntry(title: Str, note: Str) {
  <li><span>{title}</span><small>{note}</small></li>
}

pub view SignedCopies(copies: [SignedCopy]) {
  for signed in copies {
    <Paper class="signed-copy">
      <CleanCopy wording={signed.signature.wording}/>
      <footer><SignatureLine signature={signed.signature}/></footer>
    </Paper>
  }
}
