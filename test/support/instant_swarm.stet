// Peers whose trades take no time, and need no introduction.
import net
import tasks
import ./client { Client, connect_many, expect_text }
import ./seeder { Release, expect_one_copy }

const piece_appeared = tasks.Notify.new()

// Stands in for the peers' links to each other: a piece that one has fetched, any can take.
shared port Market = Fetched { add, pieces_after, size, bytes }

type Fetched { pieces: List<Int> = [], total_bytes: Int = 0 }

fn Fetched.add(edit self, piece: Int, bytes: Int) {
  @pieces.push(piece)
  @total_bytes += bytes
  piece_appeared.wake_all()
}

fn Fetched.pieces_after(self, seen: Int) -> List<Int> { copy @pieces[seen..] }

fn Fetched.size(self) -> Int { @pieces.size }

fn Fetched.bytes(self) -> Int { @total_bytes }

// Takes every offer, and every piece that another peer has, until it holds the whole file.
fn download(edit peer: Client, release: Release) {
  var held = Set<Int>(), seen = 0, is_fetching = false
  while held.size < release.piece_count() or is_fetching {
    gained = Market.pieces_after(seen).filter(piece => held.add(piece))
    seen = Market.size()
    if not gained.is_empty() {
      peer.send("have {gained.map(piece => "{piece}").join(" ")}\n")
      continue
    }

    line =
      peer.connection.read_line_or(99, piece_appeared, () => Market.size() > seen) else continue
    match line.utf8_lossy().words().list() {
      ["offer", number] => {
        if held.has(number.to_int() else panic("a bad offer")) { continue }
        peer.send("get {number}\n")
        is_fetching = true
      }
      ["piece", number, length] => {
        piece = number.to_int() else panic("a bad piece")
        bytes = peer.read_exact(length.to_int() else panic("a bad length"))
        if bytes != release.piece(piece) { panic("piece {piece} has the wrong bytes") }
        Market.add(piece, bytes.size)
        is_fetching = false
      }
      else => panic("the server said {line.utf8_lossy()}")
    }
  }
}

// Returns the counts, once the server has handled all that this peer has sent.
fn counts(edit peer: Client) -> Text {
  var line = peer.ask("counts")
  while line.starts_with("offer ") { line = peer.read_line() }
  line
}

// Has this many peers download the file together, with trades that take no time, and checks the
// server's figures against theirs.
pub fn run_instant_swarm(port: net.Port, release: Release, peer_count: Int) {
  var peers = connect_many(peer_count, port)
  for edit peer in peers { peer.expect_reply("join", "joined") }

  with Market = Fetched {} {
    tasks.each(edit peers, (_, peer) => {
      download(edit peer, release)
      _ = counts(edit peer)
    })

    expect_text(counts(edit peers[0]), "counts" + " {peer_count}".repeat(release.piece_count()))
    (figures, _) = peers[0].ask("stats").cut_text(" copies=")
    expect_text(figures, "stats peers={peer_count} missing=0 bytes={Market.bytes()}")
    expect_one_copy(Market.bytes(), release)
  }
}
