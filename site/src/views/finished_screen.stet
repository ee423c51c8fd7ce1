// The finished pack, which is drawn from the wording that each signature keeps.
import browser
import icons { Icon }
import locale
import ../printer { Printer }
import ../rules/finished { FinishedPack, finish }
import ../rules/pack_file
import ../screens
import ../state
import ./doubt_notes { PackDoubts }
import ./outstanding { Outstanding }
import ./sheets { Cover, CoverEntry, SignedCopies }

pub view FinishedScreen() {
  <title>"Finished pack"</title>
  if finish(state.current) is some(pack) { <SignedPack pack={pack}/> } else { <Outstanding/> }
}

view SignedPack(pack: FinishedPack) {
  <main class="column finished">
    <header class="screen-only">
      <hgroup>
        <h1 tabindex="-1" autofocus>"All signed. Welcome aboard!"</h1>
        <p>
          "This is your own copy, so keep it private. To give each recipient just its documents, "
          <a href={screens.link(:hand_in)}>"go to Hand in"</a> "."
        </p>
      </hgroup>
      <div class="row">
        <button class="primary" on.click={download_newest()}>
          <Icon name={icons.download}/>"Download"
        </button>
        <button on.click={print_newest()}>
          <Icon name={icons.printer}/>"Print"
        </button>
      </div>
    </header>
    <PackDoubts/>
    <Cover bundle={pack.bundle} recipient={none}>
      for signed in pack.bundle.copies {
        <CoverEntry
          title={signed.signature.wording.title}
          note={locale.date_time(signed.signature.signed_at)}
        />
      }
    </Cover>
    <SignedCopies copies={pack.bundle.copies}/>
  </main>
}

// Her own copy is no packet, so neither of these notes one as taken out.
action print_newest() {
  skip if running

  claim never uses state.take_out

  if state.finish_newest() is none { return }

  // The browser prints what's drawn, which may still be an older pack.
  await next_draw()
  Printer.print()
}

fn download_newest() {
  claim never uses state.take_out

  if state.finish_newest() is some(pack) { download(pack) }
}

pub fn download(pack: FinishedPack) {
  Files.download(File([pack_file.contents(pack).text()], pack_file.name(pack)))
}
