// What she does with a recipient's packet.
import browser
import ./rules/pack_file
import ./rules/packet { Packet }
import ./rules/recipients { Recipient }
import ./state

pub fn download_newest(recipient: Recipient) {
  if state.take_out(recipient) is some(packet) { download(packet) }
}

pub fn download(packet: Packet) {
  Files.download(File([pack_file.packet_contents(packet).text()], pack_file.packet_name(packet)))
}
