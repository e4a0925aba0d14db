// The sharers, and the introductions of peers to them. These rules use no port, and only read the
// swarm, so an introduction can't change a count or an offer.

// One Broker is edited in place for all connections, so a panic here would end the server.
must only panic explicitly

import addr { Endpoint }
import ./swarm { PeerId }

data Sharer { address: Endpoint }

pub type Broker { sharers: Map<PeerId, Sharer> = Map() }

pub fn Broker.new() -> Broker { Broker {} }

// Makes the peer a sharer at this address.
pub fn Broker.share(edit self, id: PeerId, address: Endpoint) { @sharers[id] = Sharer { address } }

// Forgets a peer. It's safe to repeat, as a cleanup has to be.
pub fn Broker.leave(edit self, id: PeerId) { @sharers.swap_remove(id) }
