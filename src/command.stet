// The lines that a client may send.
import ./release { PieceCount }

pub type Command =
  | query(Query)
  | join(pieces: List<Size>)
  | have(pieces: List<Size>)
  | get(piece: Size)
  | want

// What anyone may ask, without joining the swarm.
pub type Query = keep_alive | info | hash(piece: Size) | counts | stats

// A line has room for a command and the number of every piece.
pub fn max_line_size(piece_count: PieceCount) -> Int { 64 + 6 * piece_count }

// Returns none if the line isn't a command, or names a piece that the file doesn't have.
pub fn parse(line: [u8], piece_count: PieceCount) -> Command? {
  (verb, operands) = line.cut(' ')
  var pieces = List<Size>()
  for word in (operands else []).words() { pieces.push(try parse_piece(word, piece_count)) }

  match (try verb.utf8(), pieces[..]) {
    ("", []) => :query(:keep_alive)
    ("info", []) => :query(:info)
    ("hash", [piece]) => :query(:hash(piece))
    ("counts", []) => :query(:counts)
    ("stats", []) => :query(:stats)
    ("join", _) => :join(pieces)
    ("have", [_, ..]) => :have(pieces)
    ("get", [piece]) => :get(piece)
    ("want", []) => :want
    else => none
  }
}

fn parse_piece(word: [u8], piece_count: PieceCount) -> Size? {
  piece = try Size.of(try word.parse_digits(10))
  if piece < piece_count { piece } else { none }
}

expect parse("hash 2", 3) == :query(:hash(2))
expect parse("join", 3) == :join([])
expect parse("have 2  0 2 ", 3) == :have([2, 0, 2])
expect parse(each("have", "have 0 3", "join 3", "get", "get 3", "get 0 1"), 3) is none
expect parse(each("hash 3", "hash -1", "hash", "hash 1 2", "hash x", "info 0", "HASH 1"), 3) is none
expect parse("hash 99999999999999999999", 3) is none
