// The file that's being seeded, cut into numbered pieces.
import io
import sha256 { Sha256 }
import system

pub const max_pieces = 65_536
const chunk_size = 64 << 10

pub type PieceSize = Int where 1 <= it <= 1 << 30
pub type PieceCount = Int where 1 <= it <= max_pieces

pub type Release {
  file: io.File,
  pub readonly size: Size,
  pub readonly piece_size: PieceSize,
  pub readonly piece_count: PieceCount,
  pub readonly hashes: List<[u8; 32]>,
}
  claim (@piece_count - 1) * @piece_size < @size <= @piece_count * @piece_size
  claim @hashes.size == @piece_count

pub type ReleaseError = not_a_file | empty | too_many_pieces(smallest_piece_size: Int) | changed

pub ReleaseError is Shown {
  fn text(self) -> LogLine {
    match self {
      :not_a_file => "only a regular file can be seeded"
      :empty => "the file is empty, so there's nothing to seed"
      :too_many_pieces(size) => "too many pieces: --piece-size has to be at least {size}"
      :changed => "the file has changed since the server started"
    }
  }
}

// Opens the file, and reads all of it to hash its pieces.
pub fn open(path: Path, piece_size: PieceSize) -> Release {
  file = io.open(path)
  if file.stat().kind is not :file { fail ReleaseError.not_a_file }
  size = file.size()
  if size == 0 { fail ReleaseError.empty }
  piece_count = PieceCount.of(size.ceil_div(piece_size))
    else fail ReleaseError.too_many_pieces(size.ceil_div(max_pieces))

  var hashes = List<[u8; 32]>()
  for start in 0..size by piece_size {
    invariant start == hashes.size * piece_size and hashes.size < piece_count

    var hash = Sha256.new()
    length = min(piece_size, size - start)
    file.read_with(start, length, chunk => hash.add(chunk))
    if hash.size() != length { fail ReleaseError.changed }
    hashes.push(hash.digest())
  }

  Release { file, size, piece_size, piece_count, hashes }
}

pub fn Release.length_of(self, piece: Size) -> Int {
  require piece < @piece_count

  // The pieces cover the file, with no gap, overlap or empty piece.
  claim 1 <= result <= @piece_size
  claim piece * @piece_size + result
    == if piece == @piece_count - 1 { @size } else { (piece + 1) * @piece_size }

  min(@piece_size, @size - piece * @piece_size)
}

// Returns how many copies of the file this many bytes amount to, as in "1.05".
pub fn Release.copies_in(self, bytes: Size) -> Text { (F64(bytes) / F64(@size)).to_fixed(2) }

// Passes a piece to `send` in chunks, so that a connection never holds all of a large one. If the
// file has changed, this fails before the last chunk, so nobody gets a whole piece that's wrong.
pub fn Release.read_piece<E>(self, piece: Size, send: fn([u8]) fails E) {
  start = piece * @piece_size
  end = start + @length_of(piece)
  var hash = Sha256.new()
  for at in start..end by chunk_size {
    chunk = @file.read_exact(at, min(chunk_size, end - at)) else fail ReleaseError.changed
    hash.add(chunk)
    if at + chunk.size == end and hash.digest() != @hashes[piece] { fail ReleaseError.changed }
    send(chunk)
  }
}
