// A server that introduces one file to a swarm of peers. README.md describes the protocol.
import cli
import net { Signal }
import tasks
import server/listener
import ./download
import ./hub { Hub }
import ./release { PieceSize }
import ./talk

// Lines are read, and pieces announced, only where that's proved to pass on what a peer sent.
claim never uses listener.Connection.read_line except [
  talk.serve_until_joined,
  listener.Connection.read_line_or,
]

claim never uses listener.Connection.read_line_or except [talk.next_request]
claim never uses Hub.join except [talk.serve_until_joined]
claim never uses Hub.announce except [talk.next_request]

// Likewise, a sharer's address only comes from its connection, and a peer only speaks for itself.
claim never uses Hub.share except [talk.answer_peer]
claim never uses Hub.share_none except [talk.answer_peer]
claim never uses Hub.find except [talk.answer_peer]
claim never uses Hub.report_failure except [talk.answer_peer]

// The file's bytes are sent, counted and taken as received only where that's proved to be right.
claim never uses Hub.accept except [talk.Session.send_piece]
claim never uses download.deliver except [talk.Session.send_piece]
claim never uses release.Release.read_piece except [download.deliver]
claim never uses download.send_chunk except [download.deliver]
claim never uses Hub.count_sent except [download.send_chunk]
claim never uses Hub.finish_sending except [download.deliver]
claim never uses Hub.note_arrival except [download.Download.advance]
claim never uses Hub.report_bad_file except [download.deliver]
claim never uses files except [release.open, release.Release.read_piece]

type Patience = Duration where it >= 1s, "has to be at least 1s"

// Introduces a file to a swarm of peers, rarest pieces first.
data Options is cli.Cli {
  file: cli.File,  // the file to seed
  listen: net.Address,  // where peers connect
  piece_size: PieceSize = 262_144,  // the bytes in each piece but the last
  patience: Patience = 30s,  // how long a peer has to take an offer, pass a piece on, or trade
}

// The listener shuts down when it hears of SIGTERM. This has it do the same if the file goes bad.
type TermOrBadFile {}

TermOrBadFile is Signal {
  fn wait_for_term(self) -> Signal.wait_for_term {
    (signal, is_file_bad) = tasks.race(() => Signal.wait_for_term(), hub.wait_for_bad_file)
    if is_file_bad { :stop } else { signal }
  }
}

// The exit code is 2 for a bad option, and 1 for any other failure.
fn main() {
  Options { file, listen: address, piece_size, patience } = cli.read<Options>("seeder")
  seeded = release.open(file.path(), piece_size)
  with Hub = hub.new(seeded.piece_count, patience), Signal = TermOrBadFile {} {
    has_listened = listener.serve(
      address.host,
      address.port,
      talk.options(seeded.piece_count),
      port => Console.line("listening on {address.line_with_port(port)}"),
      connection => talk.handle_connection(edit connection, seeded),
      talk.send_goodbye,
      background: hub.watch_deadlines,
    )
    if not has_listened { tasks.quit(1) }

    bytes_sent = Hub.stats().bytes_sent
    Console.print("sent {seeded.copies_in(bytes_sent)} copies ({bytes_sent} bytes)")
    if Hub.is_file_bad() { tasks.quit(1) }
  }
}
