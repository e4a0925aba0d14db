// The sharers, and the introductions of peers to them. These rules use no port, and only read the
// swarm, so an introduction can't change a count or an offer.

// One Broker is edited in place for all connections, so a panic here would end the server.
must only panic explicitly

import addr { Endpoint }
import bitset { BitSet }
import ./swarm { PeerId, Swarm }

// How many introductions a peer may have open as the asker, and how many as the sharer.
const max_open = 4

data Sharer { address: Endpoint, ruled_out_by: Set<PeerId> = Set() }

data Introduction { asker: PeerId, piece: Size, sharer: PeerId, deadline: MonotonicTime }

// What the asker is told of an introduction.
pub data Source { piece: Size, address: Endpoint }

pub type Broker {
  sharers: Map<PeerId, Sharer> = Map(),
  open: Map<(PeerId, Size), Introduction> = Map(),  // by asker and piece
}

pub fn Broker.new() -> Broker { Broker {} }

// Makes the peer a sharer at this address, which no asker has ruled out.
pub fn Broker.share(edit self, id: PeerId, address: Endpoint) { @sharers[id] = Sharer { address } }

// Returns the sharers that are free for this asker, with how many introductions are open to each.
fn Broker.free_sharers(self, asker: PeerId) -> Map<PeerId, Int> {
  var loads = Map<PeerId, Int>()
  for id, _ in @sharers { loads[id] = 0 }
  for _, introduction in @open { loads.increment(introduction.sharer) }
  loads.filter((id, load) => load < max_open and not @sharers[id].ruled_out_by.has(asker))
}

// Returns the piece that the asker should fetch next from one of the free sharers. Peers ask this
// for every piece, so it mustn't look at each sharer for each piece.
fn Broker.next_piece(self, swarm: Swarm, asker: PeerId, free: Map<PeerId, Int>) -> Size? {
  var qualified = BitSet.new()
  for id, _ in free { qualified.add_all(swarm.pieces_of(id)) }
  qualified.remove_all(swarm.pieces_of(asker))
  if swarm.promise_to(asker) is some(piece) { qualified.remove(piece) }

  var counts = copy swarm.availability
  for _, introduction in @open {
    counts[introduction.piece] += 1
    if introduction.asker == asker { qualified.remove(introduction.piece) }
  }

  qualified.list().min_by(piece => counts[piece])
}

// Opens an introduction for the asker, if it has room for one and a piece qualifies.
pub fn Broker.find(edit self, swarm: Swarm, asker: PeerId, now: MonotonicTime) -> Source? {
  if @open.count((_, introduction) => introduction.asker == asker) >= max_open { return none }
  free = @free_sharers(asker)
  piece = try @next_piece(swarm, asker, free)

  // Ids rise in the order that peers join.
  holders = free.keys().filter(id => swarm.pieces_of(id).has(piece))
  sharer = holders.min_by(id => (free[id], Int(id))) else panic("a free sharer holds the piece")
  @open[(asker, piece)] = Introduction { asker, piece, sharer, deadline: now + swarm.patience }
  Source { piece, address: @sharers[sharer].address }
}

// Closes the asker's introduction for this piece, if one is open, and returns its sharer.
pub fn Broker.close(edit self, asker: PeerId, piece: Size) -> PeerId? {
  @open.swap_remove((asker, piece))?.sharer
}

// Closes the asker's introduction for this piece, if one is open, and rules out its sharer.
pub fn Broker.report_failure(edit self, asker: PeerId, piece: Size) {
  sharer = @close(asker, piece) else return
  @sharers[sharer].ruled_out_by.add(asker)
}

pub fn Broker.close_overdue(edit self, now: MonotonicTime) {
  @open.retain((_, introduction) => now < introduction.deadline)
}

// Forgets a peer, and closes its introductions. It's safe to repeat, as a cleanup has to be.
pub fn Broker.leave(edit self, id: PeerId) {
  @sharers.swap_remove(id)
  for _, edit sharer in @sharers { sharer.ruled_out_by.swap_remove(id) }
  @open.retain((_, introduction) => introduction.asker != id and introduction.sharer != id)
}
