// The finished pack, which is drawn from the wording that each signature keeps.
import browser
import icons { Icon }
import locale
import ../printer { Printer }
import ../rules/finished { FinishedPack, finish }
import ../rules/pack_file
import ../state
import ./doubt_notes { PackDoubts }
import ./outstanding { Outstanding }
import ./paper { CleanCopy, Paper, SignatureLine }

pub view FinishedScreen() {
  <title>"Finished pack"</title>
  if finish(state.current) is some(pack) { <SignedPack pack={pack}/> } else { <Outstanding/> }
}

view SignedPack(pack: FinishedPack) {
  <main class="column finished">
    <header class="screen-only">
      <hgroup>
        <h1 tabindex="-1" autofocus>"All signed. Welcome aboard!"</h1>
        <p>"This page sends nothing, so keep a copy and give one to your manager."</p>
      </hgroup>
      <div class="row">
        <button class="primary" on.click={download_newest()}>
          <Icon name={icons.download}/>"Download"
        </button>
        <button on.click={print_newest()}>
          <Icon name={icons.printer}/>"Print"
        </button>
      </div>
    </header>
    <PackDoubts/>
    <Cover pack={pack}/>
    for signed in pack.copies {
      <Paper class="signed-copy">
        <CleanCopy wording={signed.signature.wording}/>
        <footer><SignatureLine signature={signed.signature}/></footer>
      </Paper>
    }
  </main>
}

action print_newest() {
  skip if running

  if state.finish_newest() is none { return }

  // The browser prints what's drawn, which may still be an older pack.
  await next_draw()
  Printer.print()
}

fn download_newest() {
  if state.finish_newest() is some(pack) { download(pack) }
}

pub fn download(pack: FinishedPack) {
  Files.download(File([pack_file.contents(pack).text()], pack_file.name(pack)))
}

view Cover(pack: FinishedPack) {
  <Paper class="cover">
    <div class="title">
      <div>
        <p>"New hire paperwork for"</p>
        <h2>{pack.employee}</h2>
      </div>
      <span class="seal"><Icon name={icons.check}/>"Complete"</span>
    </div>
    if pack.is_sample { <p class="sample">{finished.sample_line}</p> }
    <ol>
      for signed in pack.copies {
        <li>
          <span>{signed.signature.wording.title}</span>
          <small>{locale.date_time(signed.signature.signed_at)}</small>
        </li>
      }
    </ol>
  </Paper>
}
