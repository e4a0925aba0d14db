// Tells a peer that's slow to read its piece from one that has gone. Reading isn't enough to go by,
// since a system only reports it in steps that can take a slow reader any length of time.
import net
import server/listener

// How long a client may send nothing, or while it's being sent a piece, neither send nor read.
pub const max_silence = 2m

// Nothing signals an acknowledgment, so a connection polls for it, and doubles its pause each time.
// A fast link is done within the first few pauses. The longest is how late the connection may
// notice an arrival or a reset, and is a balance: it adds little to a patience of a second or more,
// and a download that takes hours costs only four checks a second.
const min_pause = 1ms
const max_pause = 250ms

pub type Pulse {
  last_beat: MonotonicTime,
  bytes_taken: Int = 0,
  bytes_unread: Int = 0,
  pub readonly pause: Duration = min_pause,  // how long to wait before the next check
}

pub fn Pulse.new() -> Pulse { Pulse { last_beat: Clock.monotonic() } }

pub fn Pulse.beat(edit self) { @last_beat = Clock.monotonic() }

pub fn Pulse.check_soon(edit self) { @pause = min_pause }

// Fails if the connection is broken, or the peer has been silent too long. Input counts as soon as
// it's buffered, so it needn't be read.
pub fn Pulse.check(edit self, connection: listener.Connection) {
  @pause = min(@pause * 2, max_pause)

  socket = connection.socket
  bytes_taken = acknowledged_bytes(socket)
  if bytes_taken != @bytes_taken or connection.buffered_size() > @bytes_unread { @beat() }
  @bytes_taken = bytes_taken
  @bytes_unread = connection.buffered_size()

  if Net.peek(socket) is :broken or Clock.monotonic() >= @last_beat + max_silence {
    fail listener.EndReason.aborted
  }
}

// How much of the connection's output the peer's system has acknowledged, read or not.
pub fn acknowledged_bytes(socket: net.ConnId) -> Int {
  Net.bytes_written(socket) - Net.unacked_bytes(socket)
}
