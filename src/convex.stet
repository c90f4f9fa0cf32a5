// Cuts convex solids by planes, in integers, so that no answer depends on rounding.
//
// A piece is kept as its corners, each with the three faces that meet there. A corner that lies
// exactly on a cutting plane is cut off, as if the plane had moved a hair into the piece. So no
// more than three faces ever meet, though several corners may be in the same place.
import ./geometry { Area, Plane }

// Normals have 16 bits and offsets have 32, so nothing that's worked out here needs more than 83.
data Vector { x: i128, y: i128, z: i128 }

// The piece is on the side where normal · point > offset.
data Face { normal: Vector, offset: i128 }

// The corner is at scaled / scale, and the scale is positive. Its faces are positions in the
// piece's list, in rising order.
data Corner { faces: [Size; 3], scaled: Vector, scale: i128 }

// A convex solid that has some volume.
pub type Piece { faces: List<Face>, corners: List<Corner> }

pub fn Piece.box(area: Area) -> Piece {
  faces: List<Face> = [
    face(1, 0, 0, area.low.x),
    face(1, 0, 0, area.high.x).flipped(),
    face(0, 1, 0, area.low.y),
    face(0, 1, 0, area.high.y).flipped(),
    face(0, 0, 1, area.low.z),
    face(0, 0, 1, area.high.z).flipped(),
  ]

  corners = List.filled_by(8, i => corner_of(faces, [i % 2, 2 + i / 2 % 2, 4 + i / 4]))
  Piece { faces, corners }
}

// Returns the part that's in front of the plane, or none if that has no volume.
pub fn Piece.in_front_of(self, plane: Plane) -> Piece? {
  @cut(face(plane.a, plane.b, plane.c, plane.d))
}

// Returns the part that's behind the plane, or none if that has no volume.
pub fn Piece.behind(self, plane: Plane) -> Piece? {
  @cut(face(plane.a, plane.b, plane.c, plane.d).flipped())
}

fn Piece.cut(self, new_face: Face) -> Piece? {
  if @corners.all(corner => new_face.height_of(corner) <= 0) { return none }
  if @corners.all(corner => new_face.height_of(corner) >= 0) { return self }

  // An edge is a pair of faces. It crosses the plane if just one of its two corners is cut off.
  var corners = List<Corner>(), crossing_edges = Set<(Size, Size)>()
  for corner in @corners {
    if new_face.height_of(corner) > 0 {
      corners.push(corner)
      continue
    }

    [a, b, c] = corner.faces
    for edge in [(a, b), (a, c), (b, c)] {
      if crossing_edges.has(edge) {
        crossing_edges.swap_remove(edge)
      } else {
        crossing_edges.add(edge)
      }
    }
  }

  faces = @faces + [new_face]
  for (a, b) in crossing_edges { corners.push(corner_of(faces, [a, b, @faces.size])) }
  Piece { faces, corners }
}

// Finds where three faces meet, by Cramer's rule.
fn corner_of(faces: [Face], meeting: [Size; 3]) -> Corner {
  (p, q, r) = (faces[meeting[0]], faces[meeting[1]], faces[meeting[2]])
  scale = p.normal.dot(q.normal.cross(r.normal))
  scaled = q.normal.cross(r.normal)
    .times(p.offset)
    .plus(r.normal.cross(p.normal).times(q.offset))
    .plus(p.normal.cross(q.normal).times(r.offset))
  Corner { faces: meeting, scaled: scaled.times(scale.sign()), scale: scale.abs() }
}

fn face(x: i16, y: i16, z: i16, offset: i32) -> Face { Face { normal: Vector { x, y, z }, offset } }

fn Face.flipped(self) -> Face { Face { normal: @normal.times(-1), offset: -@offset } }

// Only the sign means anything. It's positive on the piece's side of the face.
fn Face.height_of(self, corner: Corner) -> i128 {
  @normal.dot(corner.scaled) - @offset * corner.scale
}

fn Vector.plus(self, other: Vector) -> Vector {
  Vector { x: @x + other.x, y: @y + other.y, z: @z + other.z }
}

fn Vector.times(self, factor: i128) -> Vector {
  Vector { x: @x * factor, y: @y * factor, z: @z * factor }
}

fn Vector.dot(self, other: Vector) -> i128 { @x * other.x + @y * other.y + @z * other.z }

fn Vector.cross(self, other: Vector) -> Vector {
  Vector {
    x: @y * other.z - @z * other.y,
    y: @z * other.x - @x * other.z,
    z: @x * other.y - @y * other.x,
  }
}
