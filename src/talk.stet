// Handles one connection: it reads each line, parses it, and sends the reply.
import codec
import net
import server/listener
import ./command
import ./release { Release }

pub const options: listener.Options = listener.Options {
  idle_timeout: 2m,
  shutdown_timeout: 4s,
  files_per_connection: 0,
}

pub fn handle_connection(edit connection: listener.Connection, release: Release) {
  loop {
    connection.mark_idle()  // A shutdown doesn't wait for a connection that is between requests.
    line = connection.read_line(command.max_line_size(release.piece_count))

    // A bad line closes the connection, since the client may be speaking some other protocol.
    request =
      command.parse(line, release.piece_count) else return connection.send("error bad command\n")

    match request {
      :keep_alive => {}
      :info => connection.send("info {release.size} {release.piece_size} {release.piece_count}\n")
      :hash(piece) => connection.send("hash {piece} {codec.hex(release.hashes[piece])}\n")
    }
  }
}

// The listener calls this whenever a connection ends, unless handle_connection returned normally.
pub fn send_goodbye(socket: net.Conn, reason: listener.EndReason) {
  message = match reason {
    :full => "server full"
    :idle => "silent too long"
    :too_long => "line too long"
    :draining => "shutting down"
    :stopped(_) | :closed | :aborted => return  // These may come in the middle of a reply.
  }

  _ = Net.write(socket, "error {message}\n")
}
