// The simulated network has no bytes in flight, so these tests make up their number.
import fake_net { FakeNet, Network, new_fake_network }

// One more byte arrives at each of these times.
type SlowLink { arrivals: List<MonotonicTime> }

SlowLink is Net {
  fn unacked_bytes(self, _socket: net.Conn) -> Int {
    @arrivals.count(arrival => arrival > Clock.monotonic())
  }

  forward listen, listen_as, accept, connect, connect_public, read, read_some, peek, write
  forward write_pieces, write_counted, write_some, wait_for_any, wait_for_close, bytes_written
  forward peer_key, cancel_on_close, shutdown, cancel_holder, close, reset_on_close, is_open
  forward keep_open, attach_to_task
}

type Gap = Int where 1 <= it <= 70 and it != 60

test "a piece is waited for however long it takes, unless nothing arrives for a minute" (
  gaps: List<Gap>,
) with Network = new_fake_network(fake_net.no_faults), Net = FakeNet {} {
  listening = net.listen("127.0.0.1", 8090)
  socket = net.connect("127.0.0.1", 8090)

  var arrivals = List<MonotonicTime>(), at = Clock.monotonic(), stalled_at: MonotonicTime? = none
  for gap in gaps {
    if gap > 60 and stalled_at is none { stalled_at = at + 1m }
    at += Duration.from_seconds(gap)
    arrivals.push(at)
  }

  with Net = SlowLink { arrivals } {
    if stalled_at is none {
      wait_for_arrival(socket.id(), PeerId(1))
    } else {
      expect wait_for_arrival(socket.id(), PeerId(1)) fails :aborted
    }
  }

  end = stalled_at else at
  expect end <= Clock.monotonic() < end + 1s
}
