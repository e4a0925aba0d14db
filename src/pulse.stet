// Tells a peer that's slow to read its piece from one that has gone. Reading isn't enough to go by,
// since a system only reports it in steps that can take a slow reader any length of time.
import net
import server/listener

// How long a client may send nothing, or while it's being sent a piece, neither send nor read.
pub const max_silence = 2m

pub type Pulse { last_beat: MonotonicTime, bytes_taken: Int = 0, bytes_unread: Int = 0 }

pub fn Pulse.new() -> Pulse { Pulse { last_beat: Clock.monotonic() } }

pub fn Pulse.beat(edit self) { @last_beat = Clock.monotonic() }

// Fails if the connection is broken, or the peer has been silent too long. Input counts as soon as
// it's buffered, so it needn't be read.
pub fn Pulse.check(edit self, connection: listener.Connection) {
  socket = connection.socket
  bytes_taken = acknowledged_bytes(socket)
  if bytes_taken != @bytes_taken or connection.buffered_size() > @bytes_unread { @beat() }
  @bytes_taken = bytes_taken
  @bytes_unread = connection.buffered_size()

  if Net.peek(socket) is :broken or Clock.monotonic() >= @last_beat + max_silence {
    fail listener.EndReason.aborted
  }
}

// How much of the connection's output the peer's system has acknowledged, read or not.
pub fn acknowledged_bytes(socket: net.ConnId) -> Int {
  Net.bytes_written(socket) - Net.unacked_bytes(socket)
}
