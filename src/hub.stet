// The swarm that all connections share.
import ./swarm { PeerId, Swarm }

must only panic explicitly

pub shared port Hub = State { join, announce, leave, offer, accept, availability }

pub type State { swarm: Swarm }

pub fn new(piece_count: Size) -> State { State { swarm: Swarm.new(piece_count) } }

// However a connection ends, even in a panic, its Member is dropped, and the peer leaves.
pub unique type Member { pub readonly id: PeerId } cleanup Hub.leave(id)

pub fn State.join(edit self, pieces: [Size]) -> Member {
  id = @swarm.join()
  @announce(id, pieces)
  Member { id }
}

pub fn State.announce(edit self, id: PeerId, pieces: [Size]) {
  for piece in pieces { @swarm.announce(id, piece) }
}

pub fn State.leave(edit self, id: PeerId) { @swarm.leave(id) }

pub fn State.offer(edit self, id: PeerId) -> Size? { @swarm.offer(id) }

pub fn State.accept(edit self, id: PeerId, piece: Size) -> Bool { @swarm.accept(id, piece) }

pub fn State.availability(self) -> List<Int> { @swarm.availability }
