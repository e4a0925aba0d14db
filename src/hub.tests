// Compares the hub's introductions with a plain model of README.md's rules, on generated histories.

const piece_count = 6
const patience_seconds = 30

type Seat = Int where 0 <= it < 4
type Piece = Int where 0 <= it < piece_count
type Pieces = List<Piece> where it.size <= piece_count
type Seconds = Int where 0 <= it <= 20

type Step =
  | join(Seat, Pieces)
  | leave(Seat)
  | have(Seat, Piece)
  | share(Seat, port: u16)
  | share_none(Seat)
  | find(Seat)
  | find_all(Seat)
  | failed(Seat, Piece)
  | wait(Seconds)

data ModelPeer {
  seat: Int,
  pieces: Set<Int>,
  offer: Int? = none,
  port: u16? = none,
  is_receiver: Bool = false,
  ruled_out: Map<Int, Int> = Map(),  // those sharers, and when it last ruled each out
}

data ModelIntroduction { asker: Int, piece: Int, sharer: Int, opened_at: Int }

// The hub's members and the model, side by side.
type World {
  members: Map<Int, Member> = Map(),
  peers: List<ModelPeer> = [],  // in the order that they joined
  open: List<ModelIntroduction> = [],
  seconds: Int = 0,
}

// Each seat has an IP address of its own.
fn address_of(seat: Int, port: u16) -> Endpoint { Endpoint { address: :v4(u32(seat)), port } }

fn World.peer(self, seat: Int) -> edit ModelPeer {
  @peers.first_where(peer => peer.seat == seat) else panic("nobody is in seat {seat}")
}

fn World.load(self, sharer: ModelPeer) -> Int { @open.count(each => each.sharer == sharer.seat) }

fn World.free_holders(self, asker: ModelPeer, piece: Int) -> List<ModelPeer> {
  @peers.filter(
    peer => peer.port is not none
      and peer.pieces.has(piece)
      and @load(peer) < 4
      and not asker.ruled_out.has(peer.seat)
  )
}

fn World.best_introduction(self, asker: ModelPeer) -> ModelIntroduction? {
  own = @open.filter(each => each.asker == asker.seat)
  if own.size == 4 { return none }
  qualified = List
    .filled_by(piece_count, piece => piece)
    .filter(
      piece => not @free_holders(asker, piece).is_empty()
        and not asker.pieces.has(piece)
        and asker.offer != piece
        and own.all(each => each.piece != piece)
    )
  piece = try qualified.min_by(
    piece => (
      @peers.count(peer => peer.pieces.has(piece)) + @open.count(each => each.piece == piece),
      piece,
    )
  )
  holders = @free_holders(asker, piece)
  sharer = try holders.min_by(peer => @load(peer))
  ModelIntroduction { asker: asker.seat, piece, sharer: sharer.seat, opened_at: @seconds }
}

fn World.find(edit self, seat: Seat) {
  source = Hub.find(@members[seat].id)
  if @open.count(each => each.asker == seat) < 4 and @best_introduction(@peer(seat)) is none {
    now = @seconds
    @peer(seat).ruled_out.retain((_, failed_at) => now - failed_at < patience_seconds)
  }

  best = @best_introduction(@peer(seat)) else {
    expect source is none
    return
  }

  port = @peer(best.sharer).port else panic("a sharer has a port")
  expect source == Source { piece: best.piece, address: address_of(best.sharer, port) }
  @open.push(best)
}

fn World.take_step(edit self, step: Step) {
  match step {
    :join(seat, brought) if not @members.has(seat) => {
      @members[seat] = Hub.join(brought.map(piece => Size(piece)))
      @peers.push(ModelPeer { seat, pieces: Set.of(brought.map(piece => Int(piece))) })
    }
    :leave(seat) => {
      _ = @members.swap_remove(seat)  // Its cleanup tells the hub.
      @peers.retain(peer => peer.seat != seat)
      @open.retain(each => each.asker != seat and each.sharer != seat)
      for edit peer in @peers { peer.ruled_out.swap_remove(seat) }
    }
    :have(seat, piece) if @members.has(seat) => {
      Hub.announce(@members[seat].id, [piece])
      @peer(seat).pieces.add(piece)
      @open.retain(each => each.asker != seat or each.piece != piece)
    }
    :share(seat, port) if @members.has(seat) => {
      Hub.share(@members[seat].id, address_of(seat, port))
      @peer(seat).port = port
      @peer(seat).is_receiver = false
      for edit peer in @peers { peer.ruled_out.swap_remove(seat) }
    }
    :share_none(seat) if @members.has(seat) => {
      _ = Hub.share_none(@members[seat].id)
      if @peer(seat).is_receiver { return }
      @peer(seat) = ModelPeer { ..@peer(seat), is_receiver: true, port: none, offer: none }
      @open.retain(each => each.sharer != seat)
    }
    :find(seat) if @members.has(seat) => @find(seat)
    :find_all(seat) if @members.has(seat) => for _ in 0..5 { @find(seat) }
    :failed(seat, piece) if @members.has(seat) => {
      Hub.report_failure(@members[seat].id, piece)
      at = @open.find_where(each => each.asker == seat and each.piece == piece) else return
      sharer = @open.remove(at).sharer
      @peer(seat).ruled_out[sharer] = @seconds
    }
    :wait(seconds) => {
      _ = tasks.sleep(Duration.from_seconds(seconds))
      Hub.close_overdue()
      @seconds += seconds
      @open.retain(each => @seconds - each.opened_at < patience_seconds)
    }
    else => {}
  }
}

// swarm.tests has a model of the offers, so this one takes them as they come.
fn World.run(edit self, steps: [Step]) {
  for step in steps {
    @take_step(step)
    for edit peer in @peers {
      id = @members[peer.seat].id
      if Hub.withdraw(id) is not none { peer.offer = none }
      if Hub.offer(id) is some(piece) { peer.offer = piece }
    }
  }
}

test "introductions agree with the model" (first: Pieces, second: Pieces, steps: List<Step>)
    with Hub = new(piece_count, Duration.from_seconds(patience_seconds)) {
  var world = World {}
  world.run([:join(0, first), :join(1, [0, 1, 2, 3, 4, 5]), :join(2, second), :join(3, [])])
  world.run([:share(2, 7002), :share(1, 7001), :find_all(3)])
  world.run(steps)
  world.run([:find_all(0), :find_all(1), :find_all(2), :find_all(3)])
}

// Few histories rule a sharer out by themselves, and fewer then outlast the patience.
test "introductions agree with the model once failures are about to grow old" (
  first: Pieces,
  gap: Seconds,
  steps: List<Step>,
) with Hub = new(piece_count, Duration.from_seconds(patience_seconds)) {
  var world = World {}
  world.run([:join(0, first), :join(1, [0, 1, 2, 3, 4, 5]), :join(2, []), :join(3, [])])
  world.run([:share(0, 7000), :share(1, 7001), :find_all(3)])
  for each in copy world.open { world.run([:failed(3, Piece(each.piece)), :wait(gap / 2)]) }
  world.run([:wait(20)])
  world.run(steps)
  for _ in 0..3 { world.run([:find_all(3), :wait(10)]) }
}
