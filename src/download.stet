// Writes a piece to a peer, and keeps track of it until it has arrived.
import net
import tasks
import server/listener
import ./hub { Hub }
import ./pulse { acknowledged_bytes }
import ./release { Release, ReleaseError }
import ./swarm { PeerId }

const max_packet = 64 << 10  // how much a peer's system may have and not yet acknowledge

// Where a peer's latest piece stands. It goes through these stages in order. A write ends when this
// machine has taken the bytes, which on a slow link is long before the peer has. `end` is where the
// piece ends in the connection's output.
pub type Download =
  // `deliver` is writing the piece, so nothing else can be sent.
  | writing
  // It's all written. Replies and offers still wait, since an offer or an introduction would age
  // while it was queued behind the piece.
  | in_flight(end: Int)
  // At most one packet is unacknowledged. The peer's system may hold that acknowledgment back until
  // the peer has something to say, so replies and offers go out. An error still waits, since
  // closing could cost the peer the end of its piece.
  | nearly_there(end: Int)
  // The peer's time to pass the piece on has started. This is also the stage before a first piece.
  | arrived

// Whether a line may be sent, other than one that ends the connection.
pub spec fn Download.allows_lines(self) -> Bool { self is :nearly_there(_) | :arrived }

// Whether this is the next stage of a piece that was written, with the same end.
pub spec fn Download.follows(self, earlier: Download) -> Bool {
  match earlier {
    :in_flight(end) => self == :nearly_there(end)
    :nearly_there(_) => self is :arrived
    :writing | :arrived => false
  }
}

// Moves on by one stage if enough of a written piece has been acknowledged, and returns whether it
// did. Nothing signals an acknowledgment, so the connection has to keep asking.
pub fn Download.advance(edit self, socket: net.ConnId, id: PeerId) -> Bool {
  spec stage = old self
  claim if result { @follows(stage) } else { self == stage }

  // The peer's time starts just as the piece arrives, and not while any of it is still on its way.
  claim (Hub.note_arrival called) == (result and self is :arrived)
  claim before Hub.note_arrival(peer) {
    peer == id
      and stage is :nearly_there(end)
      and last Net.bytes_written(socket) returned written
      and last Net.unacked_bytes(socket) returned unacked
      and written - unacked >= end
  }

  match self {
    :in_flight(end) => {
      // In a shutdown the replies wait for all of it, or a peer could go from piece to piece and
      // never be idle.
      allowance = if listener.is_draining() { 0 } else { max_packet }
      if Net.unacked_bytes(socket) > allowance { return false }
      self = :nearly_there(end)
    }
    :nearly_there(end) => {
      if acknowledged_bytes(socket) < end { return false }
      self = :arrived
      Hub.note_arrival(id)
    }
    :writing | :arrived => return false
  }

  true
}

// Writes a piece's bytes. It runs beside the task that listens to the peer, and tells that through
// the hub when it's done.
pub fn deliver(socket: net.ConnId, release: Release, id: PeerId, piece: Size) {
  claim Release.read_piece.calls.size == 1
  claim before Release.read_piece(_, sent, _) { sent == piece }
  claim if succeeds { Hub.finish_sending(id) called }
  claim before Hub.finish_sending { Release.read_piece returned _ }

  // The server stops if the file has failed, and never because the peer's connection has.
  claim Release.read_piece returned _ or send_chunk failed _ or Hub.report_bad_file called
  claim before Hub.report_bad_file { Release.read_piece failed _ and send_chunk never failed _ }

  release.read_piece(piece, chunk => send_chunk(socket, chunk)) catch e {
    if e is not listener.EndReason(_) {
      if e is ReleaseError(:changed) {
        Log.line("piece {piece} has changed since the server started")
      } else {
        Log.line("piece {piece} can't be read: {e}")
      }

      Hub.report_bad_file()
    }

    // The peer is waiting for the piece's bytes, so it can only be told by a reset.
    fail listener.EndReason.aborted
  }

  Hub.finish_sending(id)
}

fn send_chunk(socket: net.ConnId, chunk: [u8]) {
  // The count comes first, since a write that fails may have sent a part.
  claim before Net.write(_, bytes) { bytes == chunk and Hub.count_sent(chunk.size) returned _ }
  claim Hub.count_sent.calls.size == 1
  claim if succeeds { Net.write.calls.size == 1 and Net.write returned :sent }

  Hub.count_sent(chunk.size)

  // The task that listens to the peer decides when to give up on it.
  written = tasks.idle_write_timeout(forever, () => Net.write(socket, chunk))
  if written is not :sent { fail listener.EndReason.aborted }
}
