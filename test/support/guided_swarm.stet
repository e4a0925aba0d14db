// Peers that follow README.md's guide for clients, each in a task of its own.
import net
import tasks
import ./client { Client, connect_many, first_port }
import ./seeder { Release }

// Gets the whole file as README.md's guide says, with trades that take no time. Every hundredth
// fails.
pub fn follow_guide(edit peer: Client, release: Release, deadline: MonotonicTime) {
  var held = Set<Text>(), introductions = 0
  peer.send("find\n")
  while held.size < release.piece_count() {
    if Clock.monotonic() > deadline { panic("a peer has only {held.size} pieces") }
    line = peer.read_line()
    match line.words().list() {
      ["offer", piece] => peer.send("get {piece}\n")
      ["piece", piece, length] => {
        _ = peer.read_exact(length.to_int() else panic("a bad length"))
        held.add(piece)
        peer.send("have {piece}\n")
      }
      ["source", "none"] => {
        peer.flush()
        _ = tasks.sleep(1ms)
        peer.send("find\n")
      }
      ["source", piece, _] => {
        introductions += 1
        if introductions % 100 == 0 {
          peer.send("failed {piece}\nfind\n")
        } else {
          held.add(piece)
          peer.send("have {piece}\nfind\n")
        }
      }
      ["withdrawn", _] => peer.send("want\n")
      ["joined"] | ["sharing" | "refused" | "noted", _] => {}
      else => panic("the server said {line}")
    }
  }

  peer.flush()
}

// Has this many sharers join with nothing, and all get the file within 30 seconds.
pub fn run_guided_swarm(port: net.Port, release: Release, peer_count: Int) {
  var peers = connect_many(peer_count, port)
  start = Clock.monotonic()
  tasks.each(edit peers, (at, peer) => {
    peer.send("join\nshare {first_port + at}\n")
    follow_guide(edit peer, release, start + 30s)
  })

  Console.print("the guided swarm took {Clock.monotonic() - start}")
}
