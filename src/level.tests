const area = Area { low: Point { x: 0, y: 0, z: 0 }, high: Point { x: 1, y: 1, z: 1 } }

// Returns what's wrong with a level that has a door, a pickup, a delay, and then this object.
fn problem(take object: Object, status: Status = :idle, pending: List<Pending> = []) -> Problem? {
  objects: List<Object> = [
    Object { name: "gate", kind: :door(area) },
    Object { name: "key", kind: :pickup(area) },
    Object { name: "timer", kind: :delay(5) },
    object,
  ]

  start = Start { position: area.low, facing: 0 }
  opening = Opening { start, statuses: [:idle, :idle, :idle, status], pending }
  tree = Tree.of([:empty]) else panic("one leaf is a tree")
  _ = Level(tree, objects, opening) catch e { return e.problem }
  none
}

fn object(kind: Kind, links: List<Link> = []) -> Object { Object { name: "it", kind, links } }

fn linked(action: Action, target: Id) -> Object { object(:counter(2), [Link { action, target }]) }

test "names are plain words, and are used once" {
  expect is_name("Red_key-2")
  expect not is_name(each("", "red key", "a#", "é")) and not is_name("a".repeat(256))
  expect problem(Object { name: "gate", kind: :counter(1) }) == :name_reused
}

test "a link's target has to exist and to suit its action" {
  expect problem(linked(each(:open, :close, :toggle), 0)) is none
  expect problem(linked(:fire, each(2, 3))) is none
  expect problem(linked(:fire, each(0, 1, 4))) == :bad_link
  expect problem(linked(:open, 2)) == :bad_link
  expect problem(object(:door(area), [Link { action: :open, target: 0 }])) == :door_with_links
}

test "only a pickup can be needed" {
  expect problem(object(:switch(Sensor { area, needs: 1 }))) is none
  expect problem(object(:switch(Sensor { area, needs: each(0, 4) }))) == :bad_need
  expect problem(object(:trigger(Sensor { area, needs: 2 }))) == :bad_need
}

test "a status has to suit its object" {
  once = Sensor { area, is_once: true }
  expect problem(object(:trigger(once)), :spent) is none
  expect problem(object(:switch(Sensor { area })), :on) is none
  expect problem(object(:counter(3)), each(:counted(2), :spent)) is none
  expect problem(object(:trigger(Sensor { area })), each(:spent, :on)) == :bad_status
  expect problem(object(:switch(once)), :on) == :bad_status
  expect problem(object(:counter(3)), :counted(3)) == :bad_status
  expect problem(object(:door(area)), :spent) == :bad_status
}

fn event(ticks_left: Positive, delay: Id) -> Pending { Pending { ticks_left, delay } }

test "pending events belong to delays, and are in order" {
  delay = object(:delay(9))
  expect problem(delay, pending: [event(1, 3), event(2, 2), event(2, 3)]) is none
  expect problem(delay, pending: [event(1, each(0, 4))]) == :not_a_delay
  expect problem(delay, pending: [event(2, 3), each(event(2, 3), event(2, 2), event(1, 3))])
    == :pending_unsorted
}
