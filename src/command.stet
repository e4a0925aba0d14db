// The lines that a client may send.
import ./release { PieceCount }

pub type Command =
  | query(Query)
  | peer_query(PeerQuery)
  | join(pieces: List<Size>)
  | have(pieces: List<Size>)
  | get(piece: Size)
  | want
  | keep_alive  // an empty line

// What anyone may ask, without joining the swarm.
pub type Query = info | hash(piece: Size) | counts | stats

// What a peer may ask in order to trade with others.
pub type PeerQuery = share(port: u16) | share_none | find | failed(piece: Size)

// A line has room for a command and the number of every piece.
pub fn max_line_size(piece_count: PieceCount) -> Int { 64 + 6 * piece_count }

spec fn names_piece(word: [u8], piece_count: Int) -> Bool {
  word.parse_digits(10) is some(number) and number < piece_count
}

// Whether `pieces` are the numbers that the words spell, with none added or left out.
spec fn spells(words: [List<u8>], pieces: [Size]) -> Bool {
  pieces.size == words.size and every at, piece in pieces { words[at].parse_digits(10) == piece }
}

// Returns none if the line isn't a command, or names a piece that the file doesn't have.
pub fn parse(line: [u8], piece_count: PieceCount) -> Command? {
  spec first_word = line.cut(' ').0
  spec words = (line.cut(' ').1 else []).word_list()
  spec are_pieces = every word in words { names_piece(word, piece_count) }

  // Every well-formed announcement is taken as one, and no other line is.
  claim (result is some(:join(_))) == (first_word == "join" and are_pieces)
  claim (result is some(:have(_))) == (first_word == "have" and are_pieces and words.size > 0)
  claim if result is some(:join(pieces) | :have(pieces)) { spells(words, pieces) }

  // A piece that the file doesn't have would end the server if it reached the swarm.
  claim if result is some(:join(pieces) | :have(pieces)) {
    every piece in pieces { piece < piece_count }
  }

  claim if result is some(:get(piece) | :query(:hash(piece)) | :peer_query(:failed(piece))) {
    spells(words, [piece]) and piece < piece_count
  }

  claim if result is some(:peer_query(:share(port))) { spells(words, [Size(port)]) and port > 0 }
  claim (result is some(:peer_query(:share_none)))
    == (first_word == "share" and words.size == 1 and words[0] == "none")

  (verb, operands) = line.cut(' ')
  if verb == "share" {
    [word] = (operands else []).words().list() else return none
    if word == "none" { return :peer_query(:share_none) }
    return :peer_query(:share(try parse_port(word)))
  }

  var pieces = List<Size>()
  for word in (operands else []).words() {
    invariant pieces.size <= words.size and _rest.remaining() == words[pieces.size..]
    invariant spells(words[..pieces.size], pieces)
    invariant every piece in pieces { piece < piece_count }

    pieces.push(try parse_piece(word, piece_count))
  }

  match (try verb.utf8(), pieces[..]) {
    ("", []) => :keep_alive
    ("info", []) => :query(:info)
    ("hash", [piece]) => :query(:hash(piece))
    ("counts", []) => :query(:counts)
    ("stats", []) => :query(:stats)
    ("join", _) => :join(pieces)
    ("have", [_, ..]) => :have(pieces)
    ("get", [piece]) => :get(piece)
    ("want", []) => :want
    ("find", []) => :peer_query(:find)
    ("failed", [piece]) => :peer_query(:failed(piece))
    else => none
  }
}

fn parse_piece(word: [u8], piece_count: PieceCount) -> Size? {
  piece = try Size.of(try word.parse_digits(10))
  if piece < piece_count { piece } else { none }
}

fn parse_port(word: [u8]) -> u16? {
  port = try u16.of(try word.parse_digits(10))
  if port > 0 { port } else { none }
}

expect parse("hash 2", 3) == :query(:hash(2))
expect parse("", 3) == :keep_alive
expect parse("join", 3) == :join([])
expect parse("have 2  0 2 ", 3) == :have([2, 0, 2])
expect parse(each("have", "have 0 3", "join 3", "get", "get 3", "get 0 1"), 3) is none
expect parse(each("hash 3", "hash -1", "hash", "hash 1 2", "hash x", "info 0", "HASH 1"), 3) is none
expect parse("hash 99999999999999999999", 3) is none
expect parse("share 1", 3) == :peer_query(:share(1))
expect parse("share  65535 ", 3) == :peer_query(:share(65_535))
expect parse(each("share none", "share  none "), 3) == :peer_query(:share_none)

expect parse(each("share", "share 0", "share 65536", "share +1", "share 1 2", "share :1"), 3)
  is none
