// The sharers, and the introductions of peers to them. These rules use no port, and only read the
// swarm, so an introduction can't change a count or an offer.

// One Broker is edited in place for all connections, so a panic here would end the server.
must only panic explicitly

import addr { Endpoint }
import bitset { BitSet }
import ./swarm { PeerId, Swarm }

// How many introductions a peer may have open as the asker, and how many as the sharer.
const max_open = 4

data Sharer {
  address: Endpoint,
  ruled_out_by: Map<PeerId, MonotonicTime> = Map(),  // those askers, and when each last did so
}

data Introduction { asker: PeerId, piece: Size, sharer: PeerId, deadline: MonotonicTime }

// What an introduction would be for.
data Choice { piece: Size, sharer: PeerId }

// What the asker is told of an introduction.
pub data Source { piece: Size, address: Endpoint }

pub type Broker {
  sharers: Map<PeerId, Sharer> = Map(),
  open: Map<(PeerId, Size), Introduction> = Map(),  // by asker and piece
}
  claim every key, each in @open {
    key == (each.asker, each.piece) and @sharers.has(each.sharer)
  }

  // No peer has more than four introductions open as the asker, or more than four as the sharer.
  claim every id: PeerId { @asked(id) <= 4 and @load(id) <= 4 }

  claim every pub method except [share, stop_sharing, find, report_failure, leave] {
    identical(@sharers, old @sharers)
  }

spec fn Broker.asked(self, id: PeerId) -> Int { @open.values().count(each => each.asker == id) }

spec fn Broker.load(self, id: PeerId) -> Int { @open.values().count(each => each.sharer == id) }

// Which of an asker's failures count against a sharer: all that are on record, or just those from
// less than a patience ago.
spec type Failures = all | recent(patience: Duration, now: MonotonicTime)

// When the asker last ruled this sharer out, if that's one of the failures that count.
spec fn Sharer.failed_at(self, asker: PeerId, failures: Failures) -> MonotonicTime? {
  at = try @ruled_out_by.get(asker)
  if failures is :recent(patience, now) and now >= at + patience { none } else { at }
}

spec fn Broker.is_free(self, id: PeerId, asker: PeerId, failures: Failures) -> Bool {
  @sharers.get(id) is some(sharer) and @load(id) < 4 and sharer.failed_at(asker, failures) is none
}

spec fn Broker.qualifies(
  self,
  swarm: Swarm,
  asker: PeerId,
  piece: Size,
  failures: Failures,
) -> Bool {
  (any id, _ in @sharers {
    @is_free(id, asker, failures) and swarm.is_held_by(id, piece)
  })
    and not swarm.is_held_by(asker, piece)
    and not swarm.is_promised_to(asker, piece)
    and not @open.has((asker, piece))
}

// Whether the sharers are as in `before`, except that this asker has forgotten each one that it
// last ruled out a patience or more ago.
spec fn Broker.has_forgotten(
  self,
  before: Broker,
  asker: PeerId,
  patience: Duration,
  now: MonotonicTime,
) -> Bool {
  (every id: PeerId { @sharers.get(id)?.address == before.sharers.get(id)?.address })
    and every id, sharer in @sharers {
      every other: PeerId {
        kept: Failures = if other == asker { :recent(patience, now) } else { :all }
        sharer.ruled_out_by.get(other) == before.sharers.get(id)?.failed_at(other, kept)
      }
    }
}

// The piece's availability count, plus everyone's open introductions for it.
spec fn Broker.expected_holders(self, swarm: Swarm, piece: Int) -> Int {
  swarm.availability[piece] + @open.values().count(each => each.piece == piece)
}

// Whether every sharer is connected and isn't a receiver, and every introduction is of a connected
// peer that lacks the piece to one that has announced it and isn't a receiver.
pub spec fn Broker.agrees_with(self, swarm: Swarm) -> Bool {
  (every id, _ in @sharers { swarm.has_peer(id) and not swarm.is_receiver(id) })
    and every _, each in @open {
      each.piece < swarm.availability.size
        and swarm.has_peer(each.asker)
        and not swarm.is_held_by(each.asker, each.piece)
        and swarm.is_held_by(each.sharer, each.piece)
        and not swarm.is_receiver(each.sharer)
    }
}

// A piece can be announced once the peer's introduction for it has been closed.
pub proof fn still_agrees(broker: Broker, before: Swarm, after: Swarm, id: PeerId, piece: Size) {
  require broker.agrees_with(before) and not broker.is_open(id, piece)
  require after.has_same_others(before, id) and after.has_peer(id)
  require after.is_receiver(id) == before.is_receiver(id)
  require after.availability.size == before.availability.size
  require every other: Int {
    after.is_held_by(id, other) == (other == piece or before.is_held_by(id, other))
  }

  claim broker.agrees_with(after)
}

pub spec fn Broker.is_open(self, asker: PeerId, piece: Size) -> Bool { @open.has((asker, piece)) }

pub fn Broker.new() -> Broker { Broker {} }

// Makes the peer a sharer at this address, which no asker has ruled out.
pub fn Broker.share(edit self, swarm: Swarm, id: PeerId, address: Endpoint) {
  claim @sharers[id].address == address and @sharers[id].ruled_out_by.is_empty()
  claim every other: PeerId {
    other == id or identical(@sharers.get(other), (old @sharers).get(other))
  }

  claim identical(@open, old @open)

  swarm.check_connected(id)
  @sharers[id] = Sharer { address }
}

// Ends the peer's sharing, and closes the introductions to it. As an asker, it stays as it was.
pub fn Broker.stop_sharing(edit self, id: PeerId) {
  claim every key, each in old @open { @open.has(key) == (each.sharer != id) }
  claim every key, each in @open { (old @open).get(key) == each }
  claim not @sharers.has(id)
  claim every other: PeerId {
    other == id or identical(@sharers.get(other), (old @sharers).get(other))
  }

  @sharers.swap_remove(id)
  @open.retain((_, each) => each.sharer != id)
}

// Returns the sharers that are free for this asker, with how many introductions are open to each.
fn Broker.free_sharers(self, asker: PeerId) -> Map<PeerId, Int> {
  claim every id: PeerId { result.has(id) == @is_free(id, asker, :all) }
  claim every id, load in result { load == @load(id) }

  var loads = Map<PeerId, Int>()
  for id, sharer in @sharers {
    if not sharer.ruled_out_by.has(asker) { loads[id] = 0 }
  }

  introductions = @open.values()
  for done, each in introductions {
    invariant every id: PeerId {
      loads.has(id) == (@sharers.get(id) is some(sharer) and not sharer.ruled_out_by.has(asker))
    }

    invariant every id, load in loads {
      load == introductions[..done].count(earlier => earlier.sharer == id)
    }

    if edit loads.get(each.sharer) is some(load) { load += 1 }
  }

  loads.retain((_, load) => load < max_open)
  loads
}

// Returns the pieces that the asker could be introduced for. Peers ask this for every piece, so it
// takes each sharer's pieces a word at a time.
fn Broker.qualified_pieces(self, swarm: Swarm, asker: PeerId, free: [PeerId]) -> BitSet {
  proved require every id: PeerId { free.has(id) == @is_free(id, asker, :all) }
  claim every piece: Size { result.has(piece) == @qualifies(swarm, asker, piece, :all) }
  claim swarm.has_peer(asker)

  var pieces = BitSet.new()
  for done, id in free {
    invariant every piece: Size {
      pieces.has(piece) == any earlier in free[..done] { swarm.is_held_by(earlier, piece) }
    }

    pieces.add_all(swarm.pieces_of(id))
  }

  pieces.remove_all(swarm.pieces_of(asker))
  if swarm.promise_to(asker) is some(piece) { pieces.remove(piece) }
  spec before = pieces
  for _, each in @open {
    invariant every piece: Size {
      pieces.has(piece)
        == (before.has(piece) and (not @open.has((asker, piece)) or _rest.has((asker, piece))))
    }

    if each.asker == asker { pieces.remove(each.piece) }
  }

  pieces
}

// Returns the piece of these that the fewest peers hold or are fetching, and of those the first.
fn Broker.rarest_of(self, swarm: Swarm, pieces: BitSet) -> Size? {
  proved require @agrees_with(swarm)
  claim if result is some(piece) { piece < swarm.availability.size and pieces.has(piece) }
  claim every other in 0..swarm.availability.size {
    if pieces.has(other) {
      result is some(piece)
        and (@expected_holders(swarm, piece), piece) <= (@expected_holders(swarm, other), other)
    }
  }

  var counts = copy swarm.availability
  introductions = @open.values()
  for done, each in introductions {
    invariant counts.size == swarm.availability.size and every piece, count in counts {
      count
        == swarm.availability[piece]
          + introductions[..done].count(earlier => earlier.piece == piece)
    }

    counts[each.piece] += 1
  }

  var rarest: Size? = none
  for piece, count in counts {
    invariant if rarest is some(best) { best < piece and pieces.has(best) }

    // `rarest` is the answer for the pieces so far.
    invariant every other in 0..piece {
      if pieces.has(other) {
        rarest is some(best) and (counts[best], best) <= (counts[other], other)
      }
    }

    if rarest is some(best) and counts[best] <= count { continue }
    if pieces.has(piece) { rarest = piece }
  }

  rarest
}

fn Broker.has_room(self, asker: PeerId) -> Bool {
  @open.values().count(each => each.asker == asker) < max_open
}

// Returns what to introduce the asker for, if a piece qualifies.
fn Broker.choose(self, swarm: Swarm, asker: PeerId) -> Choice? {
  proved require @agrees_with(swarm)
  claim swarm.has_peer(asker)
  claim (result is not none)
    == any piece in 0..swarm.availability.size { @qualifies(swarm, asker, piece, :all) }

  // The piece is the rarest that qualifies, and of equally rare ones the first.
  claim if result is some(choice) {
    choice.piece < swarm.availability.size
      and @qualifies(swarm, asker, choice.piece, :all)
      and every other in 0..swarm.availability.size {
        if @qualifies(swarm, asker, other, :all) {
          (@expected_holders(swarm, choice.piece), choice.piece)
            <= (@expected_holders(swarm, other), other)
        }
      }
  }

  // The sharer is the least busy free one that holds it, and of those the first to have joined.
  claim if result is some(choice) {
    @is_free(choice.sharer, asker, :all)
      and swarm.is_held_by(choice.sharer, choice.piece)
      and every other: PeerId {
        if @is_free(other, asker, :all) and swarm.is_held_by(other, choice.piece) {
          (@load(choice.sharer), Int(choice.sharer)) <= (@load(other), Int(other))
        }
      }
  }

  loads = @free_sharers(asker)
  free = loads.keys()
  piece = try @rarest_of(swarm, @qualified_pieces(swarm, asker, free))

  holders = free.filter(id => swarm.pieces_of(id).has(piece))
  prove not holders.is_empty()  // So the panic below can't happen.

  // Ids rise in the order that peers join.
  sharer = holders.min_by(id => (loads[id], Int(id))) else panic("a free sharer holds the piece")
  Choice { piece, sharer }
}

// Has the asker forget each sharer that it last ruled out a patience or more ago. Returns whether
// there were any.
fn Broker.forget_old_failures(
  edit self,
  asker: PeerId,
  patience: Duration,
  now: MonotonicTime,
) -> Bool {
  claim @has_forgotten(old self, asker, patience, now) and identical(@open, old @open)
  claim result or identical(@sharers, old @sharers)

  var has_changed = false
  ids = @sharers.keys()
  for done, id in ids {
    invariant has_changed or identical(@sharers, old @sharers)
    invariant every each: PeerId {
      @sharers.get(each)?.address == (old @sharers).get(each)?.address
    }

    invariant every each, sharer in @sharers {
      every other: PeerId {
        is_done = other == asker and ids[..done].has(each)
        kept: Failures = if is_done { :recent(patience, now) } else { :all }
        sharer.ruled_out_by.get(other) == (old @sharers)[each].failed_at(other, kept)
      }
    }

    failed_at = @sharers[id].ruled_out_by.get(asker) else continue
    if now < failed_at + patience { continue }
    @sharers[id].ruled_out_by.swap_remove(asker)
    has_changed = true
  }

  has_changed
}

// Answers a `find`. If no piece qualifies, sharers that failed the asker long ago get another try.
pub fn Broker.find(edit self, swarm: Swarm, asker: PeerId, now: MonotonicTime) -> Source? {
  proved require @agrees_with(swarm)
  claim @agrees_with(swarm)

  // A `failed` from a patience or more ago is never the reason why the asker gets no source.
  spec before = old self
  claim (result is not none)
    == (before.asked(asker) < 4 and any piece in 0..swarm.availability.size {
      before.qualifies(swarm, asker, piece, :recent(swarm.patience, now))
    })

  // The old failures are forgotten just when the asker has room and no piece qualifies.
  spec is_at_a_loss = before.asked(asker) < 4 and every piece in 0..swarm.availability.size {
    not before.qualifies(swarm, asker, piece, :all)
  }

  claim if is_at_a_loss {
    @has_forgotten(before, asker, swarm.patience, now)
  } else {
    identical(@sharers, before.sharers)
  }

  // The piece and the sharer are the ones that `choose` names, after any forgetting.
  claim if result is some(source) {
    last Broker.choose(broker, chosen_in, asker) returned some(choice)
      and identical(chosen_in, swarm)
      and identical(broker.sharers, @sharers)
      and identical(broker.open, before.open)
      and source.piece == choice.piece
      and @open.get((asker, source.piece))?.sharer == choice.sharer
  }

  // Just that introduction opens, for a patience. It's to another connected peer that has announced
  // the piece, and the address is the one that that peer last shared.
  claim if result is none { identical(@open, before.open) }
  claim every key: (PeerId, Size) {
    if result is some(source) and key == (asker, source.piece) {
      @open.get(key) is some(opened)
        and opened.deadline == now + swarm.patience
        and opened.sharer != asker
        and swarm.is_held_by(opened.sharer, source.piece)
        and @sharers.get(opened.sharer)?.address == source.address
    } else {
      @open.get(key) == before.open.get(key)
    }
  }

  if not @has_room(asker) { return none }
  var choice = @choose(swarm, asker)
  if choice is none {
    has_changed = @forget_old_failures(asker, swarm.patience, now)
    prove every piece in 0..swarm.availability.size {
      @qualifies(swarm, asker, piece, :all)
        == before.qualifies(swarm, asker, piece, :recent(swarm.patience, now))
    }

    if has_changed { choice = @choose(swarm, asker) }
  }

  Choice { piece, sharer } = try choice
  @open[(asker, piece)] = Introduction { asker, piece, sharer, deadline: now + swarm.patience }
  Source { piece, address: @sharers[sharer].address }
}

// Closes the asker's introduction for this piece, if one is open, and returns its sharer.
pub fn Broker.close(edit self, asker: PeerId, piece: Size) -> PeerId? {
  claim result == (old @open).get((asker, piece))?.sharer
  claim every key: (PeerId, Size) {
    @open.get(key) == if key == (asker, piece) { none } else { (old @open).get(key) }
  }

  @open.swap_remove((asker, piece))?.sharer
}

// Closes the asker's introduction for this piece, if one is open, and rules out its sharer.
pub fn Broker.report_failure(edit self, asker: PeerId, piece: Size, now: MonotonicTime) {
  claim every key: (PeerId, Size) {
    @open.get(key) == if key == (asker, piece) { none } else { (old @open).get(key) }
  }

  // Just this asker rules out just that sharer, as of now.
  spec named = (old @open).get((asker, piece))?.sharer
  claim every id: PeerId { @sharers.get(id)?.address == (old @sharers).get(id)?.address }
  claim every id, sharer in @sharers {
    every other: PeerId {
      sharer.ruled_out_by.get(other)
        == if named == id and other == asker {
          now
        } else {
          (old @sharers)[id].ruled_out_by.get(other)
        }
    }
  }

  sharer = @close(asker, piece) else return
  @sharers[sharer].ruled_out_by[asker] = now
}

pub fn Broker.close_overdue(edit self, now: MonotonicTime) {
  claim every key, each in old @open { @open.has(key) == (now < each.deadline) }
  claim every key, each in @open { (old @open).get(key) == each }

  @open.retain((_, each) => now < each.deadline)
}

// Forgets a peer, and closes its introductions. It's safe to repeat, as a cleanup has to be.
pub fn Broker.leave(edit self, id: PeerId) {
  claim every key, each in old @open { @open.has(key) == (each.asker != id and each.sharer != id) }
  claim every key, each in @open { (old @open).get(key) == each }
  claim not @sharers.has(id)
  claim every other: PeerId {
    other == id or @sharers.get(other)?.address == (old @sharers).get(other)?.address
  }

  @stop_sharing(id)
  @open.retain((_, each) => each.asker != id)
  for _, edit sharer in @sharers { sharer.ruled_out_by.swap_remove(id) }
}
