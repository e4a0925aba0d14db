// Compares Swarm with a plain model of README.md's rules, on generated histories.
const piece_count = 4
const patience_seconds = 30

type Seat = Int where 0 <= it < 3
type Piece = Int where 0 <= it < piece_count
type Seconds = Int where 0 <= it <= 40

type Step =
  | join(Seat, Piece?)
  | leave(Seat)
  | have(Seat, Piece)
  | have_as_introduced(Seat, Piece, sharer: Seat)
  | get(Seat, Piece)
  | get_without_arrival(Seat)
  | arrive(Seat)
  | fetch_and_announce(Seat)
  | want(Seat)
  | share(Seat)
  | share_none(Seat)
  | wait(Seconds)

data ModelPeer {
  id: PeerId,
  pieces: Set<Int> = Set(),
  from_seeder: Set<Int> = Set(),
  last_offer: Int? = none,
  since: Int = 0,   // when that was offered, or if it was fetched, when it arrived
  idle_since: Int,  // when it joined, or last traded
  was_fetched: Bool = false,
  is_in_flight: Bool = false,
  has_spread: Bool = false,
  is_paused: Bool = false,
  is_receiver: Bool = false,
}

// The real swarm and the model, side by side.
type World {
  swarm: Swarm = Swarm.new(piece_count, Duration.from_seconds(patience_seconds)),
  model: Map<Int, ModelPeer> = Map(),
  start: MonotonicTime,
  seconds: Int = 0,
}

fn World.now(self) -> MonotonicTime { @start + Duration.from_seconds(@seconds) }

fn World.holders(self, piece: Int) -> Int { @model.count((_, peer) => peer.pieces.has(piece)) }

fn World.copies(self, piece: Int) -> Int {
  @model.count((_, peer) => peer.pieces.has(piece) or peer.last_offer == piece)
}

fn World.is_spare(self, piece: Int) -> Bool {
  @model.any(
    (_, peer) => not peer.is_receiver and (peer.pieces.has(piece) or peer.last_offer == piece)
  )
}

fn World.is_stuck(self, peer: ModelPeer) -> Bool { @seconds - peer.idle_since >= patience_seconds }

fn World.have(edit self, seat: Seat, piece: Piece, sharer: PeerId? = none) {
  now = @now()
  edit peer = @model.get(seat) else return
  @swarm.announce(peer.id, piece, if sharer is some(id) { :introduced(id) } else { :gained }, now)
  if not peer.pieces.add(piece) or peer.from_seeder.has(piece) { return }
  peer.idle_since = @seconds
  for other_seat in @model.keys() {
    edit other = @model[other_seat]
    if sharer is some(id) and id != other.id { continue }
    if other.last_offer == piece and other.was_fetched { other.has_spread = true }
  }
}

fn World.get(edit self, seat: Seat, piece: Piece) {
  edit peer = @model.get(seat) else return
  is_allowed = peer.last_offer == piece and not peer.was_fetched
  expect @swarm.accept(peer.id, piece) == is_allowed
  if not is_allowed { return }
  @swarm.finish_sending(peer.id)
  peer.from_seeder.add(piece)
  peer.was_fetched = true
  peer.is_in_flight = true
}

fn World.arrive(edit self, seat: Seat) {
  now = @now()
  edit peer = @model.get(seat) else return
  @swarm.note_arrival(peer.id, now)
  if replace(edit peer.is_in_flight, false) { peer.since = @seconds }
}

fn World.take_step(edit self, step: Step) {
  match step {
    :join(seat, brought) => {
      if @model.has(seat) { return }
      var peer = ModelPeer { id: @swarm.join(@now()), idle_since: @seconds }
      if brought is some(piece) {
        @swarm.announce(peer.id, piece, :brought, @now())
        peer.pieces.add(piece)
      }

      @model[seat] = peer
    }
    :leave(seat) => if @model.swap_remove(seat) is some(peer) { @swarm.leave(peer.id) }
    :have(seat, piece) => @have(seat, piece)
    :have_as_introduced(seat, piece, sharer) => @have(seat, piece, @model.get(sharer)?.id)
    :get(seat, piece) => {
      @get(seat, piece)
      @arrive(seat)
    }
    :get_without_arrival(seat) => @get(seat, Piece(@model.get(seat)?.last_offer else return))
    :arrive(seat) => @arrive(seat)
    :fetch_and_announce(seat) => {
      piece = Piece(@model.get(seat)?.last_offer else return)
      @get(seat, piece)
      @arrive(seat)
      @have(seat, piece)
    }
    :want(seat) => {
      edit peer = @model.get(seat) else return
      @swarm.resume(peer.id)
      peer.is_paused = false
    }
    :share(seat) => {
      edit peer = @model.get(seat) else return
      @swarm.become_sharer(peer.id)
      peer.is_receiver = false
    }
    :share_none(seat) => {
      edit peer = @model.get(seat) else return
      @swarm.become_receiver(peer.id)
      if not peer.is_receiver and not peer.was_fetched { peer.last_offer = none }
      peer.is_receiver = true
    }
    :wait(seconds) => @seconds += seconds
  }
}

// Expects the peer to be told just what the model says, and to be woken if there's something.
fn World.deliver_news(edit self, seat: Int) {
  var peer = copy @model[seat], withdrawn: Int? = none, offer: Int? = none
  if peer.last_offer is some(piece) {
    is_late = not peer.is_in_flight and @seconds - peer.since >= patience_seconds
    if not peer.pieces.has(piece) {
      if is_late and @model.size > 1 {
        withdrawn = piece
        peer.last_offer = none
        peer.is_paused = true
      }
    } else if not peer.was_fetched or peer.has_spread or is_late or @holders(piece) == @model.size {
      peer.last_offer = none
    }
  }

  if peer.last_offer is none and not peer.is_paused {
    lacking =
      List.filled_by(piece_count, piece => piece).filter(piece => not peer.pieces.has(piece))
    offer = lacking.min_by(piece => (@is_spare(piece), @copies(piece)))
    if offer is some(piece) and @is_spare(piece) and not @is_stuck(peer) { offer = none }
    if peer.is_receiver and @model.size > 1 and not @is_stuck(peer) { offer = none }
    peer = ModelPeer {
      ..peer,
      last_offer: offer,
      since: @seconds,
      was_fetched: false,
      is_in_flight: false,
      has_spread: false,
    }
  }

  @model[seat] = peer
  now = @now()
  if withdrawn is not none or offer is not none { expect @swarm.peers_with_news(now).has(peer.id) }
  expect @swarm.peer(peer.id).is_stuck(now) == @is_stuck(peer)
  expect @swarm.withdraw(peer.id, now) == withdrawn
  expect @swarm.offer(peer.id, now) == offer
  expect not @swarm.has_news(peer.id, now)  // Otherwise its connection would spin.
}

fn World.run(edit self, steps: [Step]) {
  for step in steps {
    @take_step(step)
    for seat in @model.keys() { @deliver_news(seat) }
    expect @swarm.availability == List.filled_by(piece_count, piece => @holders(piece))
    expect @swarm.suppliers.all == List.filled_by(piece_count, piece => @copies(piece))
  }
}

test "a swarm agrees with the model" (steps: List<Step>) {
  var world = World { start: Clock.monotonic() }
  world.run([:join(0, none), :join(1, none)])
  world.run(steps)
}

// Few histories get this far by themselves.
test "a swarm agrees with the model once two peers wait on one piece" (steps: List<Step>) {
  var world = World { start: Clock.monotonic() }
  world.run([:join(2, none), :have(2, 1), :have(2, 2), :have(2, 3), :wait(30)])
  world.run([:join(0, 1), :have(0, 2), :have(0, 3), :join(1, 1), :have(1, 2), :wait(30)])
  world.run([:want(0), :fetch_and_announce(0), :want(1), :fetch_and_announce(1)])
  expect [0, 1].all(seat => world.model[seat].last_offer == 0 and world.model[seat].was_fetched)
  world.run(steps)
}

test "whatever came before, a peer that's left alone gets the whole file at once" (
  steps: List<Step>,
) {
  var world = World { start: Clock.monotonic() }
  world.run([:join(0, none), :join(1, none)])
  world.run(steps)
  world.run([:join(0, none), :leave(1), :leave(2), :want(0)])
  for _ in 0..piece_count { world.run([:fetch_and_announce(0)]) }
  expect world.swarm.availability == [1, 1, 1, 1]
}

// The proof in stories.stet would be empty if no swarm met its conditions.
test "a lone peer's story can start from any history" (steps: List<Step>, round: Round) {
  var world = World { start: Clock.monotonic() }
  world.run([:join(0, none), :join(1, none)])
  world.run(steps)
  world.run([:join(0, none), :leave(1), :leave(2)])

  id = world.model[0].id
  catch_up(edit world.swarm, id, round.woken_at)
  lacking = world.swarm.availability.count(holders => holders == 0)
  download_alone(edit world.swarm, id, List.filled(lacking, round))
  expect world.swarm.availability == [1, 1, 1, 1]
}

test "a real swarm can play out each of the other stories" {
  now = Clock.monotonic()
  var swarm = Swarm.new(3, 30s)
  giver = swarm.join(now)
  taker = swarm.join(now)
  expect deliver_news(edit swarm, giver, now)
  expect keep_back(edit swarm, giver, 0, now, now + 29s) is none
  expect pass_on(
    edit swarm,
    giver,
    taker,
    0,
    each(Origin.gained, Origin.introduced(giver)),
    now + 29s,
  ) == 1
  expect lose_piece(edit swarm, giver, 1, now + 29s) == 1
  outwait(edit swarm, taker, now + 59s, now + 59s)
  expect swarm.availability == [1, 0, 1]
}

test "peers that can't trade all finish, with at least a piece for each patience" {
  var world = World { start: Clock.monotonic() }
  world.run([:join(0, none), :join(1, none), :join(2, none)])
  while world.seconds <= (piece_count - 1) * patience_seconds {
    world.run([:fetch_and_announce(0), :fetch_and_announce(1), :fetch_and_announce(2), :wait(1)])
  }

  expect world.swarm.availability == [3, 3, 3, 3]
}

test "whatever came before, a peer that nobody trades with gets the whole file" (
  steps: List<Step>,
) {
  var world = World { start: Clock.monotonic() }
  world.run([:join(0, none), :join(1, none)])
  world.run(steps)
  world.run([:join(0, none), :join(1, none), :fetch_and_announce(0), :want(0)])
  for _ in 0..piece_count {
    has_offer = world.model[0].last_offer is not none and not world.model[0].was_fetched
    if not has_offer { world.run([:wait(patience_seconds)]) }
    world.run([:fetch_and_announce(0)])
  }

  expect world.model[0].pieces.size == piece_count
}

test "peers that trade cost one copy of the file" {
  var world = World { start: Clock.monotonic() }
  world.run([:join(0, none), :join(1, none)])
  world.run([:fetch_and_announce(0), :fetch_and_announce(1), :have(0, 1), :have(1, 0)])
  world.run([:fetch_and_announce(0), :fetch_and_announce(1), :have(0, 2), :have(1, 3)])
  expect world.swarm.availability == [2, 2, 2, 2]
  expect world.model.values().sum(peer => peer.from_seeder.size) == piece_count
}

test "a swarm agrees with the model once a peer is a receiver" (steps: List<Step>) {
  var world = World { start: Clock.monotonic() }
  world.run([:join(0, none), :join(1, none)])
  if each(true, false) { world.run([:get(0, 0)]) }
  world.run([:share_none(0)])
  world.run(steps)
  world.run([:share(0)])
}

test "a swarm of nothing but receivers finishes, with at least a piece for each patience" {
  var world = World { start: Clock.monotonic() }
  world.run([:join(0, none), :join(1, none), :share_none(0), :share_none(1)])
  while world.seconds <= piece_count * patience_seconds {
    world.run([:fetch_and_announce(0), :fetch_and_announce(1), :wait(1)])
  }

  expect world.swarm.availability == [2, 2, 2, 2]
}

// Few histories give receivers many pieces by themselves.
test "a swarm agrees with the model once receivers hold the pieces" (
  first: List<Piece>,
  second: List<Piece>,
  steps: List<Step>,
) {
  var world = World { start: Clock.monotonic() }
  world.run([:join(0, none), :join(1, none), :share_none(0), :share_none(1)])
  for piece in first { world.run([:have(0, piece)]) }
  for piece in second { world.run([:have(1, piece)]) }
  world.run([:join(2, none)])
  world.run(steps)
}
