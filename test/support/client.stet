// One connection to the built server, for a script to talk over in lines.
import net
import server/listener { Connection }

// A sharer's port is this plus its number. Nothing listens there, since the server never connects.
pub const first_port = 7000

pub data Client { connection: Connection, socket: net.Conn }

pub fn connect(port: net.Port, host: net.Host = "127.0.0.1") -> Client {
  wrap(net.connect(host, port))
}

pub fn connect_many(count: Int, port: net.Port) -> List<Client> {
  List.filled_by(count, _ => connect(port))
}

pub fn wrap(take socket: net.Conn) -> Client {
  Client { connection: listener.wrap_outgoing(socket.id(), 60s), socket }
}

// The text goes out at the next read or flush.
pub fn Client.send(edit self, text: Str) { @connection.send(text) }

pub fn Client.flush(edit self) { @connection.flush() }

pub fn Client.read_line(edit self) -> Text { @connection.read_line(1 << 20).utf8_lossy() }

pub fn Client.read_exact(edit self, size: Int) -> List<u8> { @connection.read_exact(size) }

pub fn Client.ask(edit self, line: Str) -> Text {
  @send("{line}\n")
  @read_line()
}

pub fn Client.expect_line(edit self, expected: Str) { expect_text(@read_line(), expected) }

pub fn Client.expect_reply(edit self, line: Str, expected: Str) {
  expect_text(@ask(line), expected)
}

pub fn expect_text(found: Str, expected: Str) {
  if found != expected {
    panic("expected {expected.first_bytes(99)}, not {found.first_bytes(99)}")
  }
}
