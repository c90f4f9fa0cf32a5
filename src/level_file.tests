import codec

// A level with every kind of record, written out by hand from FORMAT.md.
const area_hex = "ffffffff 00000000 00000000  01000000 02000000 03000000"
const sample_hex = """
  504c5631
  0d000000  02 0000 ffff 0100 00010000  01 00
  b1000000
  01 74  00 {area_hex} 03 02000000  02000000 00 03000000 03 04000000
  01 73  01 {area_hex} 00  02000000 01 03000000 02 03000000
  01 70  02 {area_hex}  00000000
  01 64  03 {area_hex}  00000000
  01 63  04 03000000  01000000 03 05000000
  01 77  05 2c010000  00000000
  05000000 feffffff 07000000 0e01
  03 01 00 01 02 02000000 00
  09000000 05000000
  """

fn sample_body() -> List<u8> {
  codec.from_hex(sample_hex.words().list().join("")) else panic("not hex")
}

fn sample() -> Level {
  area = Area { low: Point { x: -1, y: 0, z: 0 }, high: Point { x: 1, y: 2, z: 3 } }
  tree =
    Tree.of([:split(Plane { a: 0, b: -1, c: 1, d: 256 }), :solid, :empty]) else panic("no tree")
  objects: List<Object> = [
    Object {
      name: "t",
      kind: :trigger(Sensor { area, is_once: true, needs: 2 }),
      links: [Link { action: :open, target: 3 }, Link { action: :fire, target: 4 }],
    },
    Object {
      name: "s",
      kind: :switch(Sensor { area }),
      links: [Link { action: :close, target: 3 }, Link { action: :toggle, target: 3 }],
    },
    Object { name: "p", kind: :pickup(area) },
    Object { name: "d", kind: :door(area) },
    Object { name: "c", kind: :counter(3), links: [Link { action: :fire, target: 5 }] },
    Object { name: "w", kind: :delay(300) },
  ]

  Level(tree, objects, Opening {
    start: Start { position: Point { x: 5, y: -2, z: 7 }, facing: 270 },
    statuses: [:spent, :on, :idle, :on, :counted(2), :idle],
    pending: [Pending { ticks_left: 9, delay: 5 }],
  })
}

fn with_checksum(body: [u8]) -> List<u8> { concat([body, crc.crc32(0, body).le_bytes()]) }

test "the format, worked by hand" {
  file = with_checksum(sample_body())
  expect encode(sample()) == file
  expect decode(file).level.objects == sample().objects
  expect decode(file).level.tree.nodes == sample().tree.nodes
  expect decode(file).level.opening == sample().opening
}

test "a file that's cut short, or has any bit flipped, is refused" {
  file = encode(sample())
  for size in 0..file.size {
    expect decode(file[..size]) fails :not_a_level | :wrong_checksum
  }

  for bit in 0..file.size * 8 {
    var damaged = copy file
    damaged[bit / 8] ^= u8(1) << (bit % 8)
    expect decode(damaged) fails :not_a_level | :wrong_checksum
  }
}

fn expect_refused_or_exact(body: [u8]) {
  file = with_checksum(body)
  read = decode(file) catch _ { return }
  expect encode(read.level) == file
}

test "damage behind a right checksum is refused, or read as exactly what it says" {
  body = sample_body()
  for at in 0..body.size {
    expect_refused_or_exact(body[..at])
    for byte in [u8(0), 1, 2, 3, 4, 6, 0x7f, 0xff] {
      var damaged = copy body
      damaged[at] = byte
      expect_refused_or_exact(damaged)
    }
  }
}

test "a refusal says what's wrong" {
  var body = sample_body()
  body[body.size - 4] = 3
  expect decode(with_checksum(body)) fails :invalid(level.Invalid {
    object: "d",
    problem: :not_a_delay,
  })

  body[8] = 1
  expect decode(with_checksum(body)) fails :malformed("tree")
}

test "a new opening is read back" (start: Start, ticks_left: Positive) {
  original = encode(sample())
  opening = Opening { ..sample().opening, start, pending: [Pending { ticks_left, delay: 5 }] }
  expect decode(decode(original).with_opening(opening)).level.opening == opening
}
