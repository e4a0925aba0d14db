// The simulated network takes bytes in large steps, so this test makes up how many are in flight.
import fake_net { FakeNet, Network, new_fake_network }
import net
import tasks

// One more byte arrives at each of these times.
type SlowLink { arrivals: List<MonotonicTime> }

SlowLink is Net {
  fn unacked_bytes(self, _socket: net.Conn) -> Int {
    @arrivals.count(arrival => arrival > Clock.monotonic())
  }

  forward listen, listen_as, accept, connect, connect_public, read, read_some, peek, write
  forward write_pieces, write_counted, write_some, wait_for_any, wait_for_close, bytes_written
  forward peer_key, cancel_on_close, shutdown, cancel_holder, close, reset_on_close, is_open
  forward keep_open, attach_to_task
}

fn watch_until_arrival(socket: net.Conn) {
  connection = listener.wrap_outgoing(socket.id(), forever)
  var pulse = Pulse.new()
  while Net.unacked_bytes(socket) > 0 {
    pulse.check(connection)
    _ = tasks.sleep(250ms)
  }
}

type Gap = Int where 1 <= it <= 140 and it != 120

test "a piece is waited for however long it takes, unless nothing arrives for two minutes" (
  gaps: List<Gap>,
) with Network = new_fake_network(fake_net.no_faults), Net = FakeNet {} {
  listening = net.listen("127.0.0.1", 8090)
  socket = net.connect("127.0.0.1", 8090)

  var arrivals = List<MonotonicTime>(), at = Clock.monotonic(), stalled_at: MonotonicTime? = none
  for gap in gaps {
    if gap > 120 and stalled_at is none { stalled_at = at + 2m }
    at += Duration.from_seconds(gap)
    arrivals.push(at)
  }

  with Net = SlowLink { arrivals } {
    if stalled_at is none {
      watch_until_arrival(socket)
    } else {
      expect watch_until_arrival(socket) fails :aborted
    }
  }

  end = stalled_at else at
  expect end <= Clock.monotonic() < end + 1s
}
