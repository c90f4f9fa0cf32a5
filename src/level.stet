// What a level holds, and the rules that make one valid. FORMAT.md says what each object does.
import ./geometry { Area, Point, Tree }

// An object's position in its level's list.
pub type Id = u32
pub type Name = Text where is_name(it)
pub type Positive = u32 where it >= 1
pub type Degrees = u16 where it <= max_degrees

pub const max_degrees = 359

pub data Object { name: Name, kind: Kind, links: List<Link> = [] }

pub type Kind =
  | trigger(Sensor)
  | switch(Sensor)
  | pickup(Area)
  | door(Area)
  | counter(goal: Positive)
  | delay(ticks: Positive)

// `needs` is a pickup that the player has to be carrying.
pub data Sensor { area: Area, is_once: Bool = false, needs: Id? = none }

pub data Link { action: Action, target: Id }
pub type Action = open | close | toggle | fire

// `on` is a switch that's on or a door that's open. `spent` is anything that can't fire again,
// which includes a pickup that has been taken.
pub type Status = idle | on | counted(Positive) | spent

// A delay that's running, and will go off after this many more ticks.
pub data Pending { ticks_left: Positive, delay: Id }

// The position is that of the middle of the player's feet.
pub data Start { position: Point, facing: Degrees }

// How things stand as the level begins. It's the only part that differs in a practice level.
pub data Opening { start: Start, statuses: List<Status>, pending: List<Pending> }

// Only `Level.new` makes one, so it has none of the problems below.
pub type Level {
  pub readonly tree: Tree,
  pub readonly objects: List<Object>,
  pub readonly opening: Opening,
}
  claim is_wired(@objects)
  claim are_possible(@objects, @opening.statuses)
  claim are_events_of(@objects, @opening.pending)

// Each link leads to an object that answers to it, and only a pickup is ever needed.
pub spec fn is_wired(objects: [Object]) -> Bool {
  every object in objects { is_wired_in(object, objects) }
}

pub spec fn is_wired_in(object: Object, objects: [Object]) -> Bool {
  (every link in object.links { is_link_in(link, objects) })
    and if object.kind is :trigger(sensor) | :switch(sensor) and sensor.needs is some(id) {
      id < objects.size and objects[id].kind is :pickup(_)
    }
}

pub spec fn is_link_in(link: Link, objects: [Object]) -> Bool {
  link.target < objects.size
    and if link.action is :fire {
      objects[link.target].kind is :counter(_) | :delay(_)
    } else {
      objects[link.target].kind is :door(_)
    }
}

// Each object has a status that its kind can have.
pub spec fn are_possible(objects: [Object], statuses: [Status]) -> Bool {
  statuses.size == objects.size
    and every id, object in objects { is_possible(object.kind, statuses[id]) }
}

pub spec fn is_possible(kind: Kind, status: Status) -> Bool {
  status is :idle or match kind {
    :trigger(sensor) => sensor.is_once and status is :spent
    :switch(sensor) => if sensor.is_once { status is :spent } else { status is :on }
    :pickup(_) => status is :spent
    :door(_) => status is :on
    :counter(goal) => status is :spent or (status is :counted(count) and count < goal)
    :delay(_) => false
  }
}

// The events belong to delays, and are sorted by their ticks and then their delays, with no
// repeats.
pub spec fn are_events_of(objects: [Object], pending: [Pending]) -> Bool {
  (every event in pending { is_delay(objects, event.delay) }) and every at in 1..pending.size {
    (pending[at - 1].ticks_left, pending[at - 1].delay)
      < (pending[at].ticks_left, pending[at].delay)
  }
}

pub spec fn is_delay(objects: [Object], id: Int) -> Bool {
  objects.get(id) is some(object) and object.kind is :delay(_)
}

pub table Problem  | message: Str {
  name_reused      | "has the same name as an earlier object"
  door_with_links  | "is a door, so it can't have links"
  bad_link         | "has a bad link: open, close and toggle need a door, and fire a counter or a delay"
  bad_need         | "needs something that isn't a pickup"
  bad_status       | "can't be in that state"
  not_a_delay      | "has a pending event, but isn't a delay"
  pending_unsorted | "has a pending event that's repeated or out of order"
}

pub data Invalid { object: Text, problem: Problem }

pub Invalid is Shown {
  fn text(self) -> Text { "{@object} {@problem.message}" }
}

pub fn is_name(text: Str) -> Bool {
  1 <= text.size <= 255 and text.bytes.all(b => b.is_letter() or b.is_digit() or b is '_' | '-')
}

pub fn read_degrees(text: Str) -> Degrees? { Degrees.of(try text.to_int()) }

pub fn Kind.word(self) -> Str {
  match self {
    :trigger(_) => "trigger"
    :switch(_) => "switch"
    :pickup(_) => "pickup"
    :door(_) => "door"
    :counter(_) => "counter"
    :delay(_) => "delay"
  }
}

// Whether an object of this kind can fire only once.
pub fn Kind.is_one_time(self) -> Bool {
  claim if self is :trigger(sensor) | :switch(sensor) { result == sensor.is_once }
  claim if self is :pickup(_) { result }

  match self {
    :trigger(sensor) | :switch(sensor) => sensor.is_once
    :pickup(_) | :counter(_) => true
    :door(_) | :delay(_) => false
  }
}

// Whether the player can set off an object of this kind. The others only answer to signals.
pub fn Kind.is_touchable(self) -> Bool { self is :trigger(_) | :switch(_) | :pickup(_) }

pub fn Kind.needs(self) -> Id? {
  match self {
    :trigger(sensor) | :switch(sensor) => sensor.needs
    :pickup(_) | :door(_) | :counter(_) | :delay(_) => none
  }
}

fn Kind.can_be(self, status: Status) -> Bool {
  match status {
    :idle => true
    :on => self is :door(_) or (self is :switch(sensor) and not sensor.is_once)
    :counted(count) => self is :counter(goal) and count < goal
    :spent => @is_one_time()
  }
}

fn Kind.accepts(self, action: Action) -> Bool {
  match action {
    :open | :close | :toggle => self is :door(_)
    :fire => self is :counter(_) | :delay(_)
  }
}

// Events go off soonest first, and on the same tick in the order of their delays.
pub fn Pending.order(self) -> (Int, Int) { (@ticks_left, @delay) }

pub fn Level.new(take tree: Tree, take objects: List<Object>, take opening: Opening) -> Level {
  require opening.statuses.size == objects.size

  var names = Set<Text>()
  for id, object in objects {
    if names.has(object.name) { fail Invalid { object: object.name, problem: :name_reused } }
    names.add(object.name)
    if problem_with(object, opening.statuses[id], objects) is some(problem) {
      fail Invalid { object: object.name, problem }
    }
  }

  check_pending(opening.pending, objects)
  Level { tree, objects, opening }
}

fn problem_with(object: Object, status: Status, objects: [Object]) -> Problem? {
  claim if result is none {
    is_wired_in(object, objects) and is_possible(object.kind, status)
  }

  if object.kind is :door(_) and not object.links.is_empty() { return :door_with_links }
  for link in object.links {
    target = objects.get(link.target) else return :bad_link
    if not target.kind.accepts(link.action) { return :bad_link }
  }

  if object.kind.needs() is some(id) {
    needed = objects.get(id) else return :bad_need
    if needed.kind is not :pickup(_) { return :bad_need }
  }

  if object.kind.can_be(status) { none } else { :bad_status }
}

fn check_pending(pending: [Pending], objects: [Object]) {
  for at, event in pending {
    object = objects.get(event.delay)
      else fail Invalid { object: "object {event.delay}", problem: :not_a_delay }
    if object.kind is not :delay(_) { fail Invalid { object: object.name, problem: :not_a_delay } }
    if at > 0 and event.order() <= pending[at - 1].order() {
      fail Invalid { object: object.name, problem: :pending_unsorted }
    }
  }
}
