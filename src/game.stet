// Plays a level's objects by the rules in FORMAT.md. It jumps from one event to the next, so quiet
// stretches cost nothing.
import sorted { SortedMap }
import ./history
import ./level { Id, Level, Link, Object, Opening, Pending, Positive, Start, Status }
import ./rules { Event, World }

pub type Tick = u32

// Why something happened.
pub data Cause {
  tick: Tick,
  sender: Id?,  // The object that sent the signal, or none for the player.
  line: Size?,  // The route's line that set it all off, or none for an event that the level had.
}

// The reason that a touch did nothing.
pub type NoEffect = already_spent | lacks(pickup: Id)

pub type Game {
  pub readonly objects: [Object],
  pub readonly now: Tick,
  pub readonly statuses: List<Status>,
  pub readonly causes: List<Cause?>,  // What last changed each status.

  // Each pending event's tick and delay, and what started it, or none if the level began with it.
  events: SortedMap<(Int, Id), Cause?>,

  // How things stand by the plain rules, which each method plays too, for the proofs alone.
  pub readonly world: ProofOnly<World>,
  pub readonly began: ProofOnly<Opening>,  // The opening that it was made from.
}
  claim level.is_wired(@objects) and level.are_possible(@objects, @statuses)
  claim @events.is_valid()
  claim every entry in @events.entries() { level.is_delay(@objects, entry.key.1) }
  claim every entry in @events.entries() { entry.key.0 >= @now }
  claim history.accounts_for_events(@objects, @began, @world)
  claim history.accounts_for_targets(@objects, @began, @world)
  claim every method except [touch, set] { keeps_touchables(old self, self, none) }
  claim every method { stays_spent(old @statuses, @statuses) }
  claim every method { keeps_events(old self, self) }

// Whether the game has the time, the statuses and the events that the plain rules have come to.
pub spec fn Game.is_in_step(self) -> Bool {
  @world.now == @now
    and @world.statuses == @statuses
    and (every event in @world.events { @has_event(event.tick, event.delay) })
    and every entry in @events.entries() {
      @world.events.has(Event { tick: entry.key.0, delay: entry.key.1 })
    }
}

// No event is lost or moved before its tick comes, and time doesn't go back.
pub spec fn keeps_events(was: Game, now: Game) -> Bool {
  was.now <= now.now and every entry in was.events.entries() {
    if entry.key.0 > now.now { now.has_event(entry.key.0, entry.key.1) }
  }
}

// No trigger, switch or pickup changes, apart from one that's touched.
pub spec fn keeps_touchables(was: Game, now: Game, touched: Id?) -> Bool {
  every id, object in was.objects {
    if object.kind is :trigger(_) | :switch(_) | :pickup(_) and touched != id {
      now.statuses.get(id) == was.statuses.get(id)
    }
  }
}

pub spec fn Game.has_event(self, tick: Int, delay: Int) -> Bool {
  any entry in @events.entries() { entry.key.0 == tick and entry.key.1 == delay }
}

pub spec fn stays_spent(was: [Status], now: [Status]) -> Bool {
  now.size == was.size and every id in 0..was.size {
    if was[id] is :spent { now[id] is :spent }
  }
}

pub spec fn has_pending(opening: Opening, ticks_left: Int, delay: Int) -> Bool {
  any event in opening.pending { event.ticks_left == ticks_left and event.delay == delay }
}

// Whether the opening has the game's statuses and just its events, each with exactly the ticks that
// it has left.
pub spec fn Game.is_saved_in(self, opening: Opening) -> Bool {
  opening.statuses == @statuses
    and (every event in opening.pending { @has_event(@now + event.ticks_left, event.delay) })
    and every entry in @events.entries() { has_pending(opening, entry.key.0 - @now, entry.key.1) }
}

pub fn Game.new(played: Level) -> Game {
  claim result.now == 0 and result.statuses == played.opening.statuses
  claim result.objects == played.objects
  claim result.is_in_step() and result.world == World.at(played.opening)
  claim result.began == played.opening
  claim every event in played.opening.pending { result.has_event(event.ticks_left, event.delay) }

  var events = SortedMap<(Int, Id), Cause?>.new()
  for event in played.opening.pending { _ = events.put((event.ticks_left, event.delay), none) }
  Game {
    objects: played.objects,
    now: 0,
    statuses: played.opening.statuses,
    causes: List<Cause?>.filled(played.objects.size, none),
    events,
    world: proof_only(World.at(played.opening)),
    began: proof_only(played.opening),
  }
}

// Lets time pass, and sets off every event that's due, including those on `tick` itself.
pub fn Game.wait_until(edit self, tick: Tick) {
  require tick >= @now
  proved require @is_in_step()
  claim @now == tick and @objects == old @objects
  claim @is_in_step() and @world == (old @world).wait_until(@objects, tick)
  claim every event in @world.events { event.tick > tick }

  while @events.first() is some(next) and next.key.0 <= tick {
    invariant @is_in_step() and @now <= tick
    invariant @world.wait_until(@objects, tick) == (old @world).wait_until(@objects, tick)

    event = @events.pop_first() else panic("there's a first event")
    (due, delay) = event.key
    proof rules.skip_ahead(@world, @objects, 0, Event { tick: due, delay }, tick)
    @now = Tick(due)
    @world = proof_only(World { ..@world, now: due }.use_up(delay))
    @fire(delay, if event.value is some(cause) { cause.line } else { none })
    proof rules.skip_ahead(@world, @objects, 0, Event { tick: due, delay: delay + 1 }, tick)
  }

  proof rules.skip_ahead(@world, @objects, 0, Event { tick, delay: @objects.size }, tick)
  @now = tick
  @world = proof_only(World { ..@world, now: tick })
}

// The player touches an object, as this line of the route says. Returns none if that worked.
pub fn Game.touch(edit self, id: Id, line: Size) -> NoEffect? {
  require @objects[id].kind.is_touchable()
  proved require @is_in_step()
  claim @now == old @now and @objects == old @objects
  claim @is_in_step() and @world == (old @world).touch(@objects, id)

  // No other trigger, switch or pickup changes, and nothing does if the player lacks a pickup.
  claim keeps_touchables(old self, self, id)
  claim if @objects[id].kind.needs() is some(pickup) and (old @statuses)[pickup] is not :spent {
    identical(self, old self)
  }

  // What's spent doesn't fire again, and a one-time object that does fire is spent.
  claim if (old @statuses)[id] is :spent { identical(self, old self) }
  claim if result is not :lacks(_) and @objects[id].kind.is_one_time() { @statuses[id] is :spent }
  claim if result is :lacks(pickup) {
    @objects[id].kind.needs() == pickup and @statuses[pickup] is not :spent
  }

  kind = @objects[id].kind
  if @statuses[id] is :spent { return :already_spent }
  if kind.needs() is some(pickup) and @statuses[pickup] is not :spent { return :lacks(pickup) }

  cause = Cause { tick: @now, sender: none, line }
  if kind.is_one_time() {
    @set(id, :spent, cause)
  } else if kind is :switch(_) {
    @set(id, flipped(@statuses[id]), cause)
  }

  @world = proof_only(World { ..@world, statuses: @statuses })
  @fire(id, line)
  none
}

// Returns the opening of a level that begins at this moment.
pub fn Game.snapshot(self, start: Start) -> Opening {
  claim result.start == start and @is_saved_in(result)
  claim level.are_events_of(@objects, result.pending)

  pending =
    @events.keys().map(((due, delay)) => Pending { ticks_left: Positive(due - @now), delay })
  Opening { start, statuses: @statuses, pending }
}

// Returns what started one of the snapshot's events, or none if the level began with it.
pub fn Game.cause_of(self, event: Pending) -> Cause? {
  @events.get((Int(@now) + event.ticks_left, event.delay)) else panic("the event isn't pending")
}

// This always ends, since only a counter passes a signal on at once, and each does so just once.
fn Game.fire(edit self, first: Id, line: Size?) {
  proved require @is_in_step()
  claim @is_in_step() and @world == (old @world).fire(@objects, first)

  // The only events that it adds are for later ticks.
  claim every event in @world.events { event.tick > @now or (old @world).events.has(event) }

  var firing = Deque<Id>()
  firing.push_back(first)
  @world = proof_only(World { ..@world, waiting: [first] })
  while firing.pop_front() is some(sender) {
    invariant @is_in_step() and @world.waiting == firing.items()
    invariant @world.settle(@objects) == (old @world).fire(@objects, first)

    @world = proof_only(World { ..@world, waiting: @world.waiting[1..] })
    spec before = @world
    for at, link in @objects[sender].links {
      invariant @world == before.send(@objects, @objects[sender].links[..at])

      if @signal(link, Cause { tick: @now, sender, line }) { firing.push_back(link.target) }
    }
  }
}

// Returns true if the link's target now has to fire.
fn Game.signal(edit self, link: Link, cause: Cause) -> Bool {
  require link.target < @objects.size
  proved require @is_in_step() and level.is_link_in(link, @objects)
  claim @is_in_step() and @world == (old @world).signal(@objects, link)
  claim @world.waiting
    == if result { (old @world).waiting + [link.target] } else { (old @world).waiting }

  // A counter that's spent doesn't fire again, and one that does fire is spent.
  claim if (old @statuses)[link.target] is :spent { not result and identical(self, old self) }
  claim if result { @statuses[link.target] is :spent }

  // A delay that's fired will go off exactly its own number of ticks from now.
  claim if link.action is :fire
      and @objects[link.target].kind is :delay(ticks)
      and @statuses[link.target] is not :spent {
    @has_event(@now + ticks, link.target)
  }

  @world = proof_only(@world.signal(@objects, link))
  id = link.target
  status = @statuses[id]
  if status is :spent { return false }

  match (link.action, @objects[id].kind) {
    (:open, _) => @set(id, :on, cause)
    (:close, _) => @set(id, :idle, cause)
    (:toggle, _) => @set(id, flipped(status), cause)
    (:fire, :counter(goal)) => {
      count = if status is :counted(so_far) { so_far + 1 } else { 1 }
      @set(id, if count == goal { :spent } else { :counted(count) }, cause)
      return count == goal
    }
    (:fire, :delay(ticks)) => {
      key = (Int(@now) + ticks, id)
      if not @events.has(key) { _ = @events.put(key, cause) }
    }
    (:fire, _) => panic("a level only fires counters and delays")
  }

  false
}

// A signal that changes nothing, such as one that opens an open door, doesn't become the cause.
fn Game.set(edit self, id: Id, status: Status, cause: Cause) {
  proved require @statuses.get(id) is some(current) and current is not :spent
  proved require level.is_possible(@objects[id].kind, status)

  if @statuses[id] == status { return }
  @statuses[id] = status
  @causes[id] = cause
}

fn flipped(status: Status) -> Status {
  if status is :on { :idle } else { :on }
}
