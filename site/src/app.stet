import site
import widgets/dialog
import widgets/toasts
import ./demo
import ./handing_in
import ./printer { BrowserPrinter, Printer }
import ./screens
import ./state
import ./views/answers_screen { AnswersScreen }
import ./views/desk_screen { DeskScreen }
import ./views/document_screen { DocumentScreen }
import ./views/finished_screen { FinishedScreen }
import ./views/hand_in_screen { HandInScreen }
import ./views/storage_warnings { StorageWarnings }
import ./views/top_bar { TopBar }

const config = site.Config { base: "./" }

with Printer = BrowserPrinter {}

// Her work is only thrown away if she agreed to that, or if there's none.
claim before state.replace_with(_) { demo.may_erase returned true }

// Nothing else writes to storage, so new code can't go round that question.
claim never uses Storage.set except [
  state.answer,
  state.keep,
  state.sign,
  state.fill_with_sample,
  state.take_back_sample,
  state.save_records,
  state.replace_with,
]

// No file is offered except by these, which need a finished pack or a packet.
claim never uses Files.download except [finished_screen.download, handing_in.download]

// Nothing goes out unless it was just made from the newest pack, and a file is what was made.
claim before finished_screen.download(pack) { state.finish_newest returned some(pack) }
claim before handing_in.download(packet) { state.take_out returned some(packet) }

claim before Window.print() {
  state.finish_newest returned some(_) or state.take_out returned some(_)
}

view Page() {
  <TopBar/>
  <StorageWarnings/>
  match screens.showing {
    :desk => <DeskScreen/>
    :document(document) => <DocumentScreen document={document}/>
    :answers => <AnswersScreen/>
    :finished => <FinishedScreen/>
    :hand_in => <HandInScreen/>
  }
  <dialog.ConfirmDialog/>
  <toasts.ToastList/>
}
