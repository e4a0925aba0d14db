// Generated histories of three peers, checked against what each of them can see.
import server/scenarios { close, wait }
import ../main { pieces, with_server }
import ./peers { Piece, Pieces, counts, expect_reply, listed, receive, send }

with scenarios

type Seat = ann | bo | cy

type Action =
  | join(Seat, Pieces)
  | have(Seat, Piece, Pieces)
  | get(Seat, Piece)
  | fetch_and_announce(Seat)
  | want(Seat)
  | hang_up(Seat)
  | send_bad_line(Seat)
  | outwait_patience

// An action takes a second or two, so with this few, a deadline only passes in `outwait_patience`.
type Actions = List<Action> where it.size <= 14

// What a peer knows from its own connection.
data Seen {
  held: Set<Int> = Set(),
  fetched: Set<Int> = Set(),
  last_offer: Int? = none,
  was_fetched: Bool = false,
  is_stuck: Bool = false,
  is_paused: Bool = false,
  is_owed: Bool = true,  // it has joined, asked or got its piece elsewhere, and had no offer since
}

fn Seen.covers(self, piece: Int) -> Bool { @held.has(piece) or @last_offer == piece }

// Holds the server to NOTES.md's rules on offers and counts, going only by what's on the wire.
type Audit {
  peers: Map<Seat, Seen> = Map(),
  bytes: Int = 0,
  // The pieces that have been offered and withdrawn since the last check.
  offered: List<(Seat, Int)> = [],
  withdrawn: List<Int> = [],
}

fn Audit.hear(edit self, seat: Seat, news: Str) {
  edit peer = @peers[seat]
  for line in news.lines() {
    (verb, number) = line.cut(' ')
    piece = (number else "").to_int() else panic("the server said {line}")
    if verb == "offer" {
      expect not peer.held.has(piece)
      if peer.last_offer is some(earlier) { expect peer.held.has(earlier) }
      peer.last_offer = piece
      peer.was_fetched = false
      peer.is_owed = false
      @offered.push((seat, piece))
    } else {
      expect verb == "withdrawn" and peer.last_offer == piece and not peer.held.has(piece)
      peer.last_offer = none
      peer.is_paused = true
      @withdrawn.push(piece)
    }
  }
}

fn Audit.have(edit self, seat: Seat, numbers: [Piece]) {
  edit peer = @peers[seat]
  for number in numbers {
    if not peer.held.add(number) { continue }
    if not peer.fetched.has(number) { peer.is_stuck = false }
    if peer.last_offer == number and not peer.was_fetched { peer.is_owed = true }
  }

  @hear(seat, send(seat.name, "have{listed(numbers)}\n"))
}

fn Audit.get(edit self, seat: Seat, piece: Piece) {
  edit peer = @peers[seat]
  reply = send(seat.name, "get {piece}\n")
  if peer.last_offer != piece or peer.was_fetched or peer.held.has(piece) {
    expect reply == "refused {piece}\n"
    return
  }

  expect reply == "piece {piece} {pieces[piece].size}\n{pieces[piece]}"
  peer.was_fetched = true
  peer.fetched.add(piece)
  @bytes += pieces[piece].size
}

fn Audit.act(edit self, action: Action) {
  match action {
    :join(seat, brought) if not @peers.has(seat) => {
      @peers[seat] = Seen { held: Set.of(brought.map(piece => Int(piece))) }
      reply = send(seat.name, "join{listed(brought)}\n")
      @hear(seat, reply.strip_prefix("joined\n") else panic("the server said {reply}"))

      // A peer that was alone may be past its deadline, which the server looks at once a second.
      wait(1s)
    }
    :have(seat, first, more) if @peers.has(seat) => @have(seat, [first] + more)
    :get(seat, piece) if @peers.has(seat) => @get(seat, piece)
    :fetch_and_announce(seat) => {
      piece = Piece(@peers.get(seat)?.last_offer else return)
      @get(seat, piece)
      @have(seat, [piece])
    }
    :want(seat) if @peers.has(seat) => {
      if replace(edit @peers[seat].is_paused, false) { @peers[seat].is_owed = true }
      @hear(seat, send(seat.name, "want\n"))
    }
    :hang_up(seat) if @peers.has(seat) => {
      close(seat.name)
      @peers.swap_remove(seat)
    }
    :send_bad_line(seat) if @peers.has(seat) => {
      expect_reply(seat.name, "have 0 4", "error bad command")
      close(seat.name)
      @peers.swap_remove(seat)
    }
    :outwait_patience => {
      for seat in @peers.keys() { expect send(seat.name, "\n") == "" }
      wait(80s)
      for seat in @peers.keys() { @peers[seat].is_stuck = true }
    }
    else => {}
  }
}

fn Audit.check(edit self) {
  for seat in @peers.keys() { @hear(seat, receive(seat.name)) }

  // The order of news on different connections isn't known, so a piece that has just been withdrawn
  // may still have been promised when an offer was made.
  if @offered.any(((_, piece)) => @peers.count((_, peer) => peer.covers(piece)) > 1) {
    for piece in 0..pieces.size {
      expect @withdrawn.has(piece) or @peers.any((_, peer) => peer.covers(piece))
    }
  }

  // A peer that isn't stuck shares its piece only with stuck ones that were offered it afterwards.
  for (seat, piece) in @offered {
    if @peers[seat].is_stuck { continue }
    for other, peer in @peers {
      if other == seat or not peer.covers(piece) { continue }
      expect peer.is_stuck and @offered.has((other, piece))
    }
  }

  // No peer is left waiting if it's stuck, or while a piece is neither held nor promised.
  for _, waiting in @peers {
    if not waiting.is_owed or waiting.held.size == pieces.size { continue }
    expect not waiting.is_stuck
    for piece in 0..pieces.size { expect @peers.any((_, peer) => peer.covers(piece)) }
  }

  @offered.clear()
  @withdrawn.clear()

  holders = List.filled_by(pieces.size, piece => @peers.count((_, peer) => peer.held.has(piece)))
  expect send("observer", "counts\nstats\n")
    == "counts {holders.map(count => "{count}").join(" ")}\n"
      + "stats peers={@peers.size} missing={holders.count(count => count == 0)} "
      + "bytes={@bytes} copies={@bytes / 10}.{@bytes % 10}0\n"
}

fn Audit.run(edit self, actions: [Action]) {
  for action in actions {
    @act(action)
    @check()
  }
}

test "whatever peers do, the rules hold on the wire" (actions: Actions) {
  with_server(patience: "60s", () => {
    var audit = Audit {}
    audit.run([:join(:ann, []), :join(:bo, [])])
    audit.run(actions)

    audit.run([:join(:ann, []), :hang_up(:bo), :hang_up(:cy), :want(:ann)])
    for _ in pieces { audit.run([:fetch_and_announce(:ann)]) }
    expect counts() == "counts 1 1 1 1\n"
  })
}
