// For each piece, how many peers are its suppliers: they hold it or have been promised it.
must only panic explicitly

import ./tally { Tally }

pub type Suppliers {
  pub readonly all: List<Int>,        // The fewer there are, the rarer the piece is.
  pub readonly non_receivers: Tally,  // The piece is spare if it has any of these.
}
  claim @non_receivers.counts.size == @all.size

pub fn Suppliers.new(piece_count: Size) -> Suppliers {
  claim result.all == List.filled(piece_count, 0) and result.non_receivers.counts == result.all

  Suppliers { all: List.filled(piece_count, 0), non_receivers: Tally.new(piece_count) }
}

pub fn Suppliers.is_all_spare(self) -> Bool { not @non_receivers.has_zero() }

// The edits are `inline` so that the swarm's claims about these counts show that none overflows.
pub inline fn Suppliers.add(edit self, piece: Size, is_receiver: Bool) {
  proved require piece < @all.size

  @all[piece] += 1
  if not is_receiver { @non_receivers.increment(piece) }
}

pub inline fn Suppliers.remove(edit self, piece: Size, is_receiver: Bool) {
  proved require piece < @all.size and (is_receiver or @non_receivers.counts[piece] > 0)

  @all[piece] -= 1
  if not is_receiver { @non_receivers.decrement(piece) }
}

// One of the piece's suppliers has become a receiver, or has stopped being one.
pub inline fn Suppliers.change_role(edit self, piece: Size, is_receiver: Bool) {
  proved require piece < @all.size and (not is_receiver or @non_receivers.counts[piece] > 0)

  if is_receiver { @non_receivers.decrement(piece) } else { @non_receivers.increment(piece) }
}
