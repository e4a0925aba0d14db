// The wording of each line that the server sends. command.stet has the lines that it reads.
import addr { Endpoint }
import codec
import server/listener
import ./broker { Source }
import ./hub { Stats }
import ./release { Release }

// The replies to what anyone may send.

pub const joined = "joined\n"

pub fn info(release: Release) -> Text {
  "info {release.size} {release.piece_size} {release.piece_count}\n"
}

pub fn hash(release: Release, piece: Size) -> Text {
  "hash {piece} {codec.hex(release.hashes[piece])}\n"
}

pub fn counts(availability: [Int]) -> Text {
  var line = "counts"
  for count in availability { line.add(" {count}") }
  line + "\n"
}

pub fn stats(release: Release, figures: Stats) -> Text {
  "stats peers={figures.peers} missing={figures.missing} bytes={figures.bytes_sent} "
    + "copies={release.copies_in(figures.bytes_sent)}\n"
}

// The replies to a peer, and its news.

pub fn offer(piece: Size) -> Text { "offer {piece}\n" }

pub fn withdrawn(piece: Size) -> Text { "withdrawn {piece}\n" }

pub fn piece_header(release: Release, piece: Size) -> Text {
  "piece {piece} {release.length_of(piece)}\n"
}

pub fn refused(piece: Size) -> Text { "refused {piece}\n" }

pub fn sharing(address: Endpoint) -> Text { "sharing {address}\n" }

// A client forgets its offer on this reply, so one that stands is sent again.
pub fn sharing_none(untaken_offer: Size?) -> Text {
  if untaken_offer is some(piece) { "sharing none\noffer {piece}\n" } else { "sharing none\n" }
}

pub fn source(found: Source?) -> Text {
  if found is some(named) { "source {named.piece} {named.address}\n" } else { "source none\n" }
}

pub fn noted(piece: Size) -> Text { "noted {piece}\n" }

// The lines that end a connection.

pub const bad_command = "error bad command\n"
pub const join_first = "error join first\n"
pub const already_joined = "error already joined\n"

pub table goodbye(reason: listener.EndReason) -> Str? {
  :full                              => "error server full\n"
  :idle                              => "error silent too long\n"
  :too_long                          => "error line too long\n"
  :draining                          => "error shutting down\n"
  :stopped(_) or :closed or :aborted => none  // These may come in the middle of a reply.
}
