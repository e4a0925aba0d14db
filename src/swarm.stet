// The connected peers, what they hold and what they're offered. These rules use no port.

// One Swarm is edited in place for all connections, so a panic here would end the server.
must only panic explicitly

part stories, terms

import bitset { BitSet }
import ./suppliers { Suppliers }

pub type PeerId = distinct Int

// Where a peer stands with the seeder. It has at most one offer at a time.
type Turn =
  // It's owed an offer, though it may have to stand by for one.
  | due
  // It may ask for the piece.
  | offered(piece: Size, deadline: MonotonicTime)
  // The piece is being written. There's no deadline, since the delay may be the seeder's own.
  // `trades_before` is the piece's count of anonymous trades when it was granted.
  | sending(piece: Size, trades_before: Int)
  // It should announce the piece and pass it on. There's no deadline until the piece has arrived.
  | sent(piece: Size, trades_before: Int, deadline: MonotonicTime?)
  // It let an offer lapse. Another would tie up a piece again, so it has to ask for one.
  | paused
  // It holds the whole file.
  | finished

data Peer {
  held: BitSet,             // the pieces that the peer has announced
  was_sent: List<Bool>,     // for each piece, whether the seeder has sent it to the peer
  stuck_at: MonotonicTime,  // a whole patience after it joined, or after its last trade
  turn: Turn = :due,
  is_receiver: Bool = false,  // it has said that no other peer can fetch from it
}

// Whether a peer had a piece when it joined, or has come by it since, with or without an open
// introduction to a sharer.
pub type Origin = brought | gained | introduced(sharer: PeerId)

// A peer has passed its piece on if another has traded for it since it was granted. That's recorded
// in two ways, because the server doesn't always know who gave a piece:
// - A trade with no introduction rewards every peer that's waiting on the piece. It only adds to
//   `anonymous_trades`, which each of them compares with its own `trades_before`. So a `have` of
//   thousands of pieces needn't visit every peer for each.
// - A trade that closes an introduction rewards just that sharer, which goes in `credited`.
// Either way, one peer's trade never edits another's record. `was_passed_on` reads both.
pub type Swarm {
  pub readonly availability: List<Int>,  // for each piece, how many peers hold it
  suppliers: Suppliers,  // for each piece, how many peers hold it or have been promised it
  anonymous_trades: List<Int>,  // for each piece, how often it was traded with no introduction
  credited: Set<PeerId> = Set(),  // the sharers that were named for a trade of their last piece
  peers: Map<PeerId, Peer> = Map(),
  last_id: Int = 0,
  // how long a peer has to take an offer, pass a piece on, or trade
  pub readonly patience: Duration,
}
  claim @anonymous_trades.size == @availability.size and @suppliers.all.size == @availability.size
  claim every id, peer in @peers { Int(id) <= @last_id and peer.fits(@availability.size) }

  // Each count is exactly the number of connected peers that have announced the piece.
  claim every piece in 0..@availability.size {
    @availability[piece] == @peers.values().count(peer => peer.holds(piece))
  }

  claim every piece in 0..@availability.size { @suppliers.all[piece] == @supply(piece) }
  claim every piece in 0..@availability.size {
    @suppliers.non_receivers.counts[piece] == @non_receiver_supply(piece)
  }

  // A peer that waits for its piece to spread has nothing to make up: one more trade will do.
  claim every _, peer in @peers {
    if peer.turn is :sending(piece, trades_before) | :sent(piece, trades_before, _) {
      trades_before <= @anonymous_trades[piece]
    }
  }

  claim every pub method {
    @patience == old @patience and @availability.size == (old @availability).size
  }

  claim every pub method except [announce, accept, leave] { identical(@credited, old @credited) }

  claim every pub method except [become_receiver, become_sharer, leave] {
    every id: PeerId { @is_receiver(id) == (old self).is_receiver(id) }
  }

fn Peer.holds(self, piece: Int) -> Bool { @held.has(piece) }

fn Peer.is_stuck(self, now: MonotonicTime) -> Bool { now >= @stuck_at }

// Whether the peer's next offer waits for this piece to spread.
fn Peer.is_waiting_on(self, piece: Size) -> Bool {
  @turn is :sending(sent, _) | :sent(sent, _, _) and sent == piece
}

fn Turn.piece(self) -> Size? {
  match self {
    :offered(piece, _) | :sending(piece, _) | :sent(piece, _, _) => piece
    :due | :paused | :finished => none
  }
}

// A piece is promised to a peer from its offer until the peer announces it.
fn Peer.promise(self) -> Size? {
  claim if @turn is :offered(piece, _) | :sending(piece, _) | :sent(piece, _, _) {
    if @holds(piece) { result is none } else { result == piece }
  } else {
    result is none
  }

  piece = try @turn.piece()
  if @holds(piece) { none } else { piece }
}

pub fn Swarm.new(piece_count: Size, patience: Duration) -> Swarm {
  claim result.availability.size == piece_count and result.peers.is_empty()
  claim result.patience == patience

  zeros = List.filled(piece_count, 0)
  Swarm {
    availability: zeros,
    suppliers: Suppliers.new(piece_count),
    anonymous_trades: zeros,
    patience,
  }
}

pub fn Swarm.peer_count(self) -> Size { @peers.size }

fn Swarm.peer(self, id: PeerId) -> read Peer { @peers.get(id) else not_connected() }

pub fn Swarm.check_connected(self, id: PeerId) { _ = @peer(id) }

pub fn Swarm.pieces_of(self, id: PeerId) -> read BitSet { @peer(id).held }

pub fn Swarm.promise_to(self, id: PeerId) -> Size? { @peer(id).promise() }

// Returns the piece that the peer has been offered, and has neither asked for nor got elsewhere.
pub fn Swarm.untaken_offer(self, id: PeerId) -> Size? {
  claim every piece: Size {
    (result == piece) == (@peers[id].may_get(piece) and not @peers[id].holds(piece))
  }

  peer = @peer(id)
  if peer.turn is :offered(_, _) { peer.promise() } else { none }
}

fn not_connected() -> never { panic("a peer's id is only used while it's connected") }

// Adds a peer that holds nothing yet.
pub fn Swarm.join(edit self, now: MonotonicTime) -> PeerId {
  claim not (old @peers).has(result) and @peers.has(result)
  claim every id, _ in old @peers { Int(id) < Int(result) }
  claim every piece: Int { not @peers[result].holds(piece) }
  claim @peers[result].turn is :due and not @peers[result].was_sent.has(true)
  claim @peers[result].stuck_at == now + @patience
  claim @has_same_others(old self, result) and @anonymous_trades == old @anonymous_trades

  @last_id += 1
  id = PeerId(@last_id)
  was_sent = List.filled(@availability.size, false)
  @peers[id] = Peer { held: BitSet.new(), was_sent, stuck_at: now + @patience }
  id
}

// Records that a peer holds a piece. Announcing it again changes nothing.
pub fn Swarm.announce(edit self, id: PeerId, piece: Size, origin: Origin, now: MonotonicTime) {
  claim @peers.has(id) and (old @peers).has(id)
  claim every each: Int {
    @peers[id].holds(each) == (each == piece or (old @peers)[id].holds(each))
  }

  spec before = (old @peers)[id]
  claim @peers[id].turn == before.turn and @peers[id].was_sent == before.was_sent
  claim @has_same_others(old self, id) and @peers.size == (old @peers).size

  // It's a trade only if the piece is new to the peer, and didn't come from the seeder.
  spec is_trade = origin is not :brought and not before.holds(piece) and not before.was_sent[piece]
  claim @peers[id].stuck_at == if is_trade { now + @patience } else { before.stuck_at }

  // A trade rewards every peer that's waiting on the piece, or if a sharer was named, just that
  // one.
  spec rewards_all = is_trade and origin is :gained
  claim @anonymous_trades == (old @anonymous_trades).with_item_at(
    piece,
    (old @anonymous_trades)[piece] + Int(rewards_all),
  )
  claim every other: PeerId {
    @credited.has(other)
      == ((old @credited).has(other)
        or (is_trade
          and origin == :introduced(other)
          and (old @peers).get(other) is some(sharer)
          and sharer.turn is :sending(sent, _) | :sent(sent, _, _)
          and sent == piece))
  }

  if piece >= @availability.size { panic("a piece's number is checked as it's parsed") }
  edit peer = @peers.get(id) else not_connected()
  if peer.holds(piece) { return }
  if peer.promise() != piece { @suppliers.add(piece, peer.is_receiver) }
  peer.held.add(piece)
  @availability[piece] += 1
  if origin is :brought or peer.was_sent[piece] { return }
  peer.stuck_at = now + @patience
  if origin is :introduced(sharer) {
    if @peer(sharer).is_waiting_on(piece) { @credited.add(sharer) }
  } else {
    @anonymous_trades[piece] += 1
  }
}

// Removes a peer, and its pieces with it. It's safe to repeat, as a cleanup has to be.
pub fn Swarm.leave(edit self, id: PeerId) {
  claim not @peers.has(id)
  claim @has_same_others(old self, id) and @anonymous_trades == old @anonymous_trades
  claim every other: PeerId {
    other == id or @credited.has(other) == (old @credited).has(other)
  }

  peer = @peers.swap_remove(id) else return
  @credited.swap_remove(id)
  if peer.promise() is some(piece) { @suppliers.remove(piece, peer.is_receiver) }
  for piece in 0..@availability.size {
    invariant @suppliers.all.size == @availability.size
    invariant every each in 0..@availability.size {
      is_left = each >= piece and peer.holds(each) and not peer.is_receiver
      @suppliers.non_receivers.counts[each] == @non_receiver_supply(each) + Int(is_left)
    }

    if not peer.holds(piece) { continue }
    @availability[piece] -= 1
    @suppliers.remove(piece, peer.is_receiver)
  }
}

fn Swarm.set_turn(edit self, id: PeerId, turn: Turn) {
  proved require @peers.has(id) and Peer { ..@peers[id], turn }.fits(@availability.size)
  proved require if turn is :sending(piece, trades_before) | :sent(piece, trades_before, _) {
    trades_before <= @anonymous_trades[piece]
  }

  edit peer = @peers.get(id) else not_connected()
  if peer.promise() is some(piece) { @suppliers.remove(piece, peer.is_receiver) }
  peer.turn = turn
  if peer.promise() is some(piece) { @suppliers.add(piece, peer.is_receiver) }
}

// The peer's pieces, and any that it has been promised, are only spare while it isn't a receiver.
fn Swarm.set_role(edit self, id: PeerId, is_receiver: Bool) {
  claim @has_peer(id) and @is_receiver(id) == is_receiver
  claim @differs_only_in(:role, old self, id) and @patience == old @patience

  edit peer = @peers.get(id) else not_connected()
  if peer.is_receiver == is_receiver { return }
  peer.is_receiver = is_receiver
  promise = peer.promise()
  for piece in 0..@availability.size {
    invariant @suppliers.all.size == @availability.size
    invariant every each in piece..@availability.size {
      @suppliers.non_receivers.counts[each] == (old self).non_receiver_supply(each)
    }

    if peer.holds(piece) or promise == piece { @suppliers.change_role(piece, is_receiver) }
  }
}

// Returns whether the piece that the peer was last sent has been traded since, by either record.
fn Swarm.was_passed_on(self, id: PeerId, piece: Size, trades_before: Int) -> Bool {
  proved require piece < @availability.size

  @anonymous_trades[piece] > trades_before or @credited.has(id)
}

// Returns whether the peer has earned another offer.
fn Swarm.is_due(self, id: PeerId, peer: Peer, now: MonotonicTime) -> Bool {
  proved require peer.fits(@availability.size)

  match peer.turn {
    :due => true
    :offered(piece, _) => peer.holds(piece)  // It got the piece elsewhere, which cost us nothing.
    :sent(piece, trades_before, deadline) => {
      nobody_lacks_it = @availability[piece] == @peers.size  // This is what serves a lone peer.
      is_late = deadline is some(time) and now >= time
      peer.holds(piece) and (@was_passed_on(id, piece, trades_before) or nobody_lacks_it or is_late)
    }
    :sending(_, _) | :paused | :finished => false
  }
}

// Returns whether a peer that's due an offer has to wait, because it's a receiver or would get a
// spare piece. Unless it's a receiver, any piece that isn't spare is one that it lacks, and would
// come first. This is asked for each line that a peer sends, so it mustn't search the pieces.
fn Swarm.must_stand_by(self, peer: Peer, now: MonotonicTime) -> Bool {
  // A receiver that's alone or stuck may have no other way to get the file.
  is_passed_over = peer.is_receiver and @peers.size > 1
  (is_passed_over or @suppliers.is_all_spare()) and not peer.is_stuck(now)
}

// Returns the piece that the peer has been too slow to take or to announce. A lone peer keeps
// nobody waiting, so it can take its time.
fn Swarm.overdue_piece(self, peer: Peer, now: MonotonicTime) -> Size? {
  match peer.turn {
    :offered(_, deadline) | :sent(_, _, some(deadline)) => {
      if now >= deadline and @peers.size > 1 { peer.promise() } else { none }
    }
    :due | :sending(_, _) | :sent(_, _, none) | :paused | :finished => none
  }
}

// Returns whether `offer` or `withdraw` has something to do for the peer.
pub fn Swarm.has_news(self, id: PeerId, now: MonotonicTime) -> Bool {
  peer = @peer(id)
  if peer.turn is :due { return not @must_stand_by(peer, now) }
  @is_due(id, peer, now) or @overdue_piece(peer, now) is not none
}

pub fn Swarm.peers_with_news(self, now: MonotonicTime) -> List<PeerId> {
  claim every id, _ in @peers { result.has(id) == @has_news(id, now) }

  @peers.filter_map((id, _) => if @has_news(id, now) { id } else { none })
}

// Returns the rarest piece that the peer lacks, and of equally rare ones the first. It's only a
// spare one if the peer lacks no other.
fn rarest_for(peer: Peer, suppliers: [Int], non_receivers: [Int]) -> Size? {
  proved require non_receivers.size == suppliers.size and every count in suppliers { count >= 0 }
  claim is_rarest(result, peer, suppliers, non_receivers)

  var rarest: Size? = none
  for piece, count in suppliers {
    // `rarest` is the answer for the pieces so far.
    invariant is_rarest(rarest, peer, suppliers[..piece], non_receivers[..piece])

    if rarest is some(best)
        and (non_receivers[best] > 0, suppliers[best]) <= (non_receivers[piece] > 0, count) {
      continue
    }

    if peer.holds(piece) { continue }
    if count == 0 and non_receivers[piece] == 0 { return piece }  // None can come before it.
    rarest = piece
  }

  rarest
}

spec fn is_rarest(choice: Size?, peer: Peer, suppliers: [Int], non_receivers: [Int]) -> Bool {
  piece = choice else return every each in 0..suppliers.size { peer.holds(each) }
  piece < suppliers.size
    and non_receivers.size == suppliers.size
    and not peer.holds(piece)
    and every other, count in suppliers {
      peer.holds(other)
        or (non_receivers[piece] > 0, suppliers[piece], piece)
          <= (non_receivers[other] > 0, count, other)
    }
}

// Makes the peer its next offer, if it has earned one, lacks a piece and needn't stand by.
pub fn Swarm.offer(edit self, id: PeerId, now: MonotonicTime) -> Size? {
  spec before = old self
  spec peer = before.peers[id]
  spec is_due = before.has_earned_offer(id, peer, now)
  spec lacks_a_piece = any piece in 0..before.availability.size { not peer.holds(piece) }
  spec stands_by = before.is_kept_waiting(peer, now)

  // THE RULES OF NOTES.md. These have to hold however offers are chosen.

  // Rule 1: a piece that's in the swarm is never offered while another is neither held nor
  // promised.
  claim if result is some(piece) and before.is_in_swarm(piece) {
    every other in 0..@availability.size { before.is_in_swarm(other) }
  }

  // Rule 1: a spare piece is never offered to a peer that isn't stuck.
  claim if result is some(piece) and before.is_spare(piece) { now >= peer.stuck_at }

  // Rule 1: unless it's a receiver, a peer never waits for a piece that no other could pass on.
  claim if is_due and result is none and not peer.is_receiver {
    every piece in 0..@availability.size {
      peer.holds(piece) or any other, _ in before.peers {
        not before.is_receiver(other)
          and (before.is_held_by(other, piece) or before.is_promised_to(other, piece))
      }
    }
  }

  // Rule 3: a lone peer never waits, unless it has yet to take or announce a piece, or to ask.
  claim if before.peers.size == 1 and lacks_a_piece and result is none {
    peer.promise() is not none or peer.turn is :sending(_, _) | :paused
  }

  // Rule 4: a peer that stands by stays due.
  claim if is_due and stands_by { @peers[id].turn is :due }

  // Rule 5: a receiver is offered nothing unless it's alone or stuck.
  claim if result is not none and peer.is_receiver {
    before.peers.size == 1 or now >= peer.stuck_at
  }

  // THE EXACT DEFINITION, with the claim for rule 4. This is README.md's account of offers.

  // Whether there's an offer. In particular, no peer ties up a second piece, and one that let an
  // offer lapse gets none until it asks.
  claim (result is not none) == (is_due and lacks_a_piece and not stands_by)
  claim if peer.promise() is not none or peer.turn is :sending(_, _) | :paused { result is none }

  // Which piece it's for.
  claim if result is some(piece) { before.is_first_choice(peer, piece) }

  // Where the peer then stands. Nothing else changes.
  claim if result is some(piece) { @peers[id].turn == :offered(piece, now + @patience) }
  claim if is_due and not stands_by and not lacks_a_piece { @peers[id].turn is :finished }
  claim if not is_due { @peers[id].turn == peer.turn }
  claim @differs_only_in(:turn, before, id)

  prove every each in 0..@availability.size { (@supply(each) > 0) == @is_in_swarm(each) }
  prove every each in 0..@availability.size { (@non_receiver_supply(each) > 0) == @is_spare(each) }
  prove every each in 0..@availability.size { @is_in_swarm(each) or not @is_spare(each) }
  prove if @peers.has(id) { @is_due(id, peer, now) == is_due }
  prove if @peers.has(id) { @must_stand_by(peer, now) == stands_by }
  if not @is_due(id, @peer(id), now) { return none }
  if @must_stand_by(@peer(id), now) {
    // It keeps what it has earned, and loses any offer of a piece that it got elsewhere.
    @set_turn(id, :due)
    return none
  }

  piece = rarest_for(@peer(id), @suppliers.all, @suppliers.non_receivers.counts) else {
    @set_turn(id, :finished)
    return none
  }

  @set_turn(id, :offered(piece, now + @patience))
  piece
}

// Takes up the peer's offer. Returns false if that isn't the piece on offer.
pub fn Swarm.accept(edit self, id: PeerId, piece: Size) -> Bool {
  spec before = (old @peers)[id]
  claim result == before.may_get(piece)
  claim not @peers[id].may_get(piece)

  // The piece stays promised, and only trades from now on count as passing it on.
  claim if result {
    @peers[id].turn == :sending(piece, @anonymous_trades[piece])
      and @peers[id].was_sent == before.was_sent.with_item_at(piece, true)
      and @peers[id].stuck_at == before.stuck_at
  } else {
    identical(@peers[id], before)
  }

  claim every other: PeerId {
    @credited.has(other) == ((old @credited).has(other) and not (result and other == id))
  }

  claim @has_same_holdings(old self) and @has_same_others(old self, id)

  edit peer = @peers.get(id) else not_connected()
  :offered(on_offer, _) = peer.turn else return false
  if piece != on_offer { return false }
  peer.turn = :sending(piece, @anonymous_trades[piece])
  peer.was_sent[piece] = true
  @credited.swap_remove(id)
  true
}

pub fn Swarm.is_sending(self, id: PeerId) -> Bool { @peer(id).turn is :sending(_, _) }

// Records that the piece that the peer accepted has all been written.
pub fn Swarm.finish_sending(edit self, id: PeerId) {
  claim (old @peers)[id].turn is :sending(piece, trades_before)
    and @peers[id].turn == :sent(piece, trades_before, none)
  claim @differs_only_in(:turn, old self, id)

  :sending(piece, trades_before) = @peer(id).turn else panic("a piece is accepted before it's sent")
  @set_turn(id, :sent(piece, trades_before, none))
}

// Starts the time that the peer has to pass its piece on, unless it has moved on already.
pub fn Swarm.note_arrival(edit self, id: PeerId, now: MonotonicTime) {
  spec turn = (old @peers)[id].turn
  claim if turn is :sent(piece, trades_before, none) {
    @peers[id].turn == :sent(piece, trades_before, now + @patience)
  } else {
    @peers[id].turn == turn
  }

  claim @differs_only_in(:turn, old self, id)

  :sent(piece, trades_before, none) = @peer(id).turn else return
  @set_turn(id, :sent(piece, trades_before, now + @patience))
}

// Takes back a promise that's overdue, so that the piece can go to another peer, and returns it.
pub fn Swarm.withdraw(edit self, id: PeerId, now: MonotonicTime) -> Size? {
  claim if result is some(piece) {
    (old @peers)[id].promise() == piece and @peers[id].promise() is none
  }

  // A promise lapses just when its deadline has passed and another peer is connected.
  spec peer = (old @peers)[id]
  claim if peer.turn is :offered(piece, deadline) | :sent(piece, _, some(deadline)) {
    (result is not none) == (not peer.holds(piece) and now >= deadline and (old @peers).size > 1)
  } else {
    result is none
  }

  claim @peers[id].turn == if result is none { peer.turn } else { :paused }
  claim @differs_only_in(:turn, old self, id)

  piece = try @overdue_piece(@peer(id), now)
  @set_turn(id, :paused)
  piece
}

// Starts the offers again for a peer that let one lapse. Any other peer gains nothing by asking.
pub fn Swarm.resume(edit self, id: PeerId) {
  spec turn = (old @peers)[id].turn
  claim @peers[id].turn == if turn is :paused { :due } else { turn }
  claim @differs_only_in(:turn, old self, id)

  if @peer(id).turn is :paused { @set_turn(id, :due) }
}

// Makes the peer a receiver, and takes back any offer that it hasn't taken. Doing so again changes
// nothing, so an offer that it has had since then stands.
pub fn Swarm.become_receiver(edit self, id: PeerId) {
  spec before = (old @peers)[id]
  spec loses_offer = not before.is_receiver and before.turn is :offered(_, _)
  claim @is_receiver(id)
  claim @peers[id].turn == if loses_offer { :due } else { before.turn }
  claim @differs_only_in(:turn_and_role, old self, id)

  if @peer(id).is_receiver { return }
  @set_role(id, true)
  if @peer(id).turn is :offered(_, _) { @set_turn(id, :due) }
}

// Has the peer served like any other, if it was a receiver.
pub fn Swarm.become_sharer(edit self, id: PeerId) {
  claim @has_peer(id) and not @is_receiver(id)
  claim @differs_only_in(:role, old self, id)

  @set_role(id, false)
}
