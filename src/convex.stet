// Cuts convex solids by planes, in integers, so that no answer depends on rounding.
//
// A piece is kept as its corners, each with the three faces that meet there. A corner that lies
// exactly on a cutting plane is cut off, as if the plane had moved a hair into the piece. So no
// more than three faces ever meet, though several corners may be in the same place.
import ./geometry { Area, Plane, Spot }

part proofs/corners, proofs/edges, proofs/aims, proofs/tallies

// Normals have 16 bits and offsets have 32, so nothing that's worked out here needs more than 83.
data Vector { x: i128, y: i128, z: i128 }

// The piece is on the side where normal · point > offset.
data Face { normal: Vector, offset: i128 }

// The corner is at scaled / scale, and the scale is positive. Its faces are positions in the
// piece's list, in rising order.
data Corner { faces: [Size; 3], scaled: Vector, scale: i128 }

// Two faces that meet, in rising order.
type Edge = (Size, Size)

// A convex solid that has some volume.
pub type Piece {
  faces: ProofOnly<List<Face>>,  // Every face that it has had, even those that were cut away.
  pub readonly face_count: Size,

  // Faces by their positions, including all that a corner is on. The others are dropped now and
  // then, or a tall piece that's sliced by many planes would take longer to cut each time.
  stored: Frozen<Map<Size, Face>>,
  corners: List<Corner>,
}
  claim @face_count == @faces.size
  claim every at, face in @stored { @faces.get(at) == face }
  claim every corner in @corners { corner.is_stored_in(@stored) }
  claim any spot: Spot { is_inside(spot, @faces) }
  claim every corner in @corners { corner.is_corner_of(@faces) and corner.is_in_range() }
  claim every face in @faces { is_plane(face) }
  claim is_complete(@corners, @faces)

spec fn is_inside(spot: Spot, faces: [Face]) -> Bool {
  spot.scale > 0 and every face in faces { height(face, spot) > 0 }
}

spec fn Corner.is_stored_in(self, stored: Map<Size, Face>) -> Bool {
  stored.has(@faces[0]) and stored.has(@faces[1]) and stored.has(@faces[2])
}

// Whether the spot is inside the piece, and not on its surface.
pub spec fn Piece.has(self, spot: Spot) -> Bool { is_inside(spot, @faces) }

pub fn Piece.box(area: Area) -> Piece {
  claim result.face_count == 6
  claim every spot: Spot { result.has(spot) == area.has(spot) }

  faces: List<Face> = [
    face(1, 0, 0, area.low.x),
    face(1, 0, 0, area.high.x).flipped(),
    face(0, 1, 0, area.low.y),
    face(0, 1, 0, area.high.y).flipped(),
    face(0, 0, 1, area.low.z),
    face(0, 0, 1, area.high.z).flipped(),
  ]

  corners = List.filled_by(8, i => corner_of(faces, [i % 2, 2 + i / 2 % 2, 4 + i / 4]))
  prove every spot: Spot { is_inside(spot, faces) == area.has(spot) }
  prove area.has(area.middle())
  proof box_is_complete(faces, corners)
  Piece { faces: proof_only(faces), face_count: 6, stored: Frozen.of(by_position(faces)), corners }
}

// Returns the part that's in front of the plane, or none if that has no volume.
pub fn Piece.in_front_of(self, plane: Plane) -> Piece? {
  proved require @face_count < 1 << 48
  claim if result is some(part) { part.face_count <= @face_count + 1 }
  claim every spot: Spot {
    (result is some(part) and part.has(spot)) == (@has(spot) and plane.side_of(spot) > 0)
  }

  @cut(face(plane.a, plane.b, plane.c, plane.d))
}

// Returns the part that's behind the plane, or none if that has no volume.
pub fn Piece.behind(self, plane: Plane) -> Piece? {
  proved require @face_count < 1 << 48
  claim if result is some(part) { part.face_count <= @face_count + 1 }
  claim every spot: Spot {
    (result is some(part) and part.has(spot)) == (@has(spot) and plane.side_of(spot) < 0)
  }

  @cut(face(plane.a, plane.b, plane.c, plane.d).flipped())
}

fn Piece.cut(self, new_face: Face) -> Piece? {
  proved require @face_count < 1 << 48
  proved require is_plane(new_face)
  claim if result is some(part) { part.face_count <= @face_count + 1 }
  claim every spot: Spot {
    (result is some(part) and part.has(spot)) == (@has(spot) and height(new_face, spot) > 0)
  }

  if @corners.all(corner => new_face.height_of(corner) <= 0) {
    prove every spot: Spot { height(opposite(new_face), spot) == -height(new_face, spot) }
    proof corners_bound(self, opposite(new_face))
    return none
  }

  if @corners.all(corner => new_face.height_of(corner) >= 0) {
    proof corners_bound(self, new_face)
    return self
  }

  // An edge crosses the plane if just one of its two corners is cut off.
  spec faces = @faces + [new_face]
  var corners = List<Corner>(), crossing_edges = Set<Edge>()
  corners.reserve(@corners.size + 2)  // One more face makes at most two more corners.
  for at, corner in @corners {
    invariant every kept in corners { @corners.has(kept) and height(new_face, kept.spot()) > 0 }
    invariant every edge in crossing_edges { loses_a_corner(edge, @corners, new_face) }
    invariant stand_in_for(@corners[..at], corners, crossing_edges, faces, @faces.size)

    if new_face.height_of(corner) > 0 {
      corners.push(corner)
      continue
    }

    proof lost_corner_is_replaced(@faces, @corners, new_face, corner, @faces.size)
    [a, b, c] = corner.faces
    toggle(edit crossing_edges, (a, b))
    toggle(edit crossing_edges, (a, c))
    toggle(edit crossing_edges, (b, c))
  }

  prove every probe: Probe {
    probe.tally(faces, @corners) == probe.tally(@faces, @corners)
  }

  prove every edge in crossing_edges { is_crossing(edge, @corners, new_face) } by {
    prove Probe.edge(edge).tally(faces, corners) % 2 == 1
    prove any kept in corners { has_edge(kept.faces, edge) }
  }

  var stored = faces_to_keep(@stored, @corners)
  stored[@face_count] = new_face

  spec kept = corners
  for (a, b) in crossing_edges {
    spec done = crossing_edges.keys()[..crossing_edges.size - _rest.size()]

    invariant every corner in corners { corner.is_corner_of(faces) and corner.is_in_range() }
    invariant every corner in corners { corner.is_stored_in(stored) }
    invariant every probe: Probe {
      probe.tally(faces, corners)
        == probe.tally(faces, kept) + probe.new_tally(faces, done, @faces.size)
    }

    meeting = [face_at(@stored, a), face_at(@stored, b), new_face]
    corner = Corner { ..corner_of(meeting, [0, 1, 2]), faces: [a, b, @face_count] }
    proof crossing_is_corner(@faces, @corners, new_face, (a, b), corner)
    corners.push(corner)
  }

  proof cut_leaves_volume(@faces, @corners, new_face)
  Piece {
    faces: proof_only(faces),
    face_count: @face_count + 1,
    stored: Frozen.of(stored),
    corners,
  }
}

fn by_position(faces: [Face]) -> Map<Size, Face> {
  claim every at: Size { result.get(at) == faces.get(at) }

  var stored = Map<Size, Face>()
  for at, each_face in faces { stored[at] = each_face }
  stored
}

// The corners are on about half as many faces as there are corners, so most calls only copy.
fn faces_to_keep(stored: Map<Size, Face>, corners: [Corner]) -> Map<Size, Face> {
  proved require every corner in corners { corner.is_stored_in(stored) }
  claim never panics
  claim every corner in corners { corner.is_stored_in(result) }
  claim every at, kept in result { stored.get(at) == kept }

  if stored.size <= corners.size + 8 { return stored }

  var kept = Map<Size, Face>()
  for corner in corners {
    for at in corner.faces { kept[at] = face_at(stored, at) }
  }

  kept
}

fn face_at(stored: Map<Size, Face>, at: Size) -> Face {
  stored.get(at) else panic("a corner's faces are stored")
}

fn toggle(edit edges: Set<Edge>, edge: Edge) {
  claim is_toggled(edge, old edges, edges)

  if edges.has(edge) { edges.swap_remove(edge) } else { edges.add(edge) }
}

// Finds where three faces meet, by Cramer's rule.
fn corner_of(faces: [Face], meeting: [Size; 3]) -> Corner {
  proved require every at in meeting { at < faces.size and is_plane(faces[at]) }
  claim never panics
  claim result.is_in_range()
  claim result.faces == meeting and result.is_on_if_they_meet(faces)

  (p, q, r) = (faces[meeting[0]], faces[meeting[1]], faces[meeting[2]])
  scale = p.normal.dot(q.normal.cross(r.normal))
  scaled = q.normal.cross(r.normal)
    .times(p.offset)
    .plus(r.normal.cross(p.normal).times(q.offset))
    .plus(p.normal.cross(q.normal).times(r.offset))
  corner = Corner { faces: meeting, scaled: scaled.times(scale.sign()), scale: scale.abs() }
  proof meets_by_cramer(p, q, r, corner.spot(), scale.sign())
  corner
}

fn face(x: i16, y: i16, z: i16, offset: i32) -> Face { Face { normal: Vector { x, y, z }, offset } }

fn Face.flipped(self) -> Face { Face { normal: @normal.times(-1), offset: -@offset } }

// Only the sign means anything. It's positive on the piece's side of the face.
fn Face.height_of(self, corner: Corner) -> i128 {
  proved require is_plane(self) and corner.is_in_range()
  claim never panics
  claim result == height(self, corner.spot())

  @normal.dot(corner.scaled) - @offset * corner.scale
}

fn Vector.plus(self, other: Vector) -> Vector {
  Vector { x: @x + other.x, y: @y + other.y, z: @z + other.z }
}

fn Vector.times(self, factor: i128) -> Vector {
  Vector { x: @x * factor, y: @y * factor, z: @z * factor }
}

fn Vector.dot(self, other: Vector) -> i128 { @x * other.x + @y * other.y + @z * other.z }

fn Vector.cross(self, other: Vector) -> Vector {
  Vector {
    x: @y * other.z - @z * other.y,
    y: @z * other.x - @x * other.z,
    z: @x * other.y - @y * other.x,
  }
}
