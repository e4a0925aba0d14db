// A peer for the scenes that have large pieces, which reads only when it's told to.
import net
import tasks
import server/scenarios { wait }
import ../main { large_piece, large_piece_letters }

// A peer on a slow link. It has a plain socket, since a named connection reads all that it can.
pub data SlowPeer { socket: net.Conn, received: List<u8> = [] }

// Connects and sends this text, but reads nothing.
pub fn SlowPeer.connect(text: Str) -> SlowPeer {
  peer = SlowPeer { socket: net.connect("127.0.0.1", 8090) }
  peer.say(text)
  peer
}

// Joins as the first peer, and asks for piece 0.
pub fn SlowPeer.start_download() -> SlowPeer { SlowPeer.connect("join\nget 0\n") }

pub fn SlowPeer.say(self, text: Str) {
  @socket.add(text)
  wait(200ms)
}

// Reads up to 64 KB, and returns whether there was anything to read.
pub fn SlowPeer.read_more(edit self) -> Bool {
  tasks.limit_waits(200ms, () => Net.read(@socket, edit @received, 64 << 10)) is :ok(_)
}

pub fn SlowPeer.read_all(edit self) {
  while @read_more() {}
}

// Returns all that it has been sent, with each whole piece written as in "<piece 0>".
pub fn SlowPeer.read_transcript(edit self, piece_size: Size = 400_000) -> Text {
  @read_all()
  var text = @received.utf8_lossy()
  for piece in 0..large_piece_letters.size {
    text = text.replace(large_piece(piece, piece_size), "<piece {piece}>")
  }

  text
}

// Expects the whole piece, and returns what has come after it.
pub fn SlowPeer.finish_download(edit self) -> Text {
  @read_all()
  rest = @received.strip_prefix("joined\noffer 0\npiece 0 400000\n{large_piece(0, 400_000)}")
  (rest else panic("the piece was cut short or damaged")).utf8_lossy()
}
