// A count for each piece, which can say at once whether any of them is zero.
must only panic explicitly

pub type Tally { pub readonly counts: List<Int>, zeros: Int }
  claim every count in @counts { count >= 0 }
  claim @zeros == @counts.count(count => count == 0)

pub fn Tally.new(piece_count: Size) -> Tally {
  claim result.counts == List.filled(piece_count, 0)

  Tally { counts: List.filled(piece_count, 0), zeros: piece_count }
}

pub fn Tally.has_zero(self) -> Bool {
  claim result == any piece in 0..@counts.size { @counts[piece] == 0 }

  @zeros > 0
}

pub fn Tally.increment(edit self, piece: Size) {
  proved require piece < @counts.size
  claim @counts == (old @counts).with_item_at(piece, (old @counts)[piece] + 1)

  if @counts[piece] == 0 { @zeros -= 1 }
  @counts[piece] += 1
}

pub fn Tally.decrement(edit self, piece: Size) {
  proved require piece < @counts.size and @counts[piece] > 0
  claim @counts == (old @counts).with_item_at(piece, (old @counts)[piece] - 1)

  @counts[piece] -= 1
  if @counts[piece] == 0 { @zeros += 1 }
}
