// What she does with a recipient's packet.
import browser
import widgets/toasts
import ./rules/pack_file
import ./rules/packet { Packet }
import ./rules/recipients { Recipient }
import ./state

pub fn download_newest(recipient: Recipient) {
  if state.take_out(recipient) is some(packet) { download(packet) }
}

pub fn download(packet: Packet) {
  Files.download(File([pack_file.packet_contents(packet).text()], pack_file.packet_name(packet)))
}

pub action hand_in(recipient: Recipient) {
  restart if running

  if not state.hand_in(recipient) { return }
  if await toasts.show_with_button("Recorded as handed in to {recipient.title}.", "Undo") {
    state.take_back_delivery()
  }
}

task withdraw_undo {
  run while state.undoable_delivery is none

  hand_in.stop()
}
