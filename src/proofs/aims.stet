// Why a piece has all of its corners, so that no part of it is lower than all of them.
//
// A corner is the lowest in a direction if that direction is between its three normals. Each
// direction is between those of an odd number of corners, and so of at least one. A cut keeps that
// number odd. Directions are tilted by a hair, so that none is on the border between two corners.
part of convex

spec fn same_sign(a: Int, b: Int) -> Bool { (a > 0 and b > 0) or (a < 0 and b < 0) }

// Whether `aim` is a sum of positive multiples of the three normals.
spec fn is_between(aim: Vector, a: Vector, b: Vector, c: Vector) -> Bool {
  whole = det(a, b, c)
  same_sign(whole, det(aim, b, c))
    and same_sign(whole, det(a, aim, c))
    and same_sign(whole, det(a, b, aim))
}

// Whether `aim` is a sum of multiples of the three normals, none of them negative.
spec fn is_within(aim: Vector, a: Vector, b: Vector, c: Vector) -> Bool {
  whole = det(a, b, c)
  whole != 0
    and not same_sign(-whole, det(aim, b, c))
    and not same_sign(-whole, det(a, aim, c))
    and not same_sign(-whole, det(a, b, aim))
}

// If a face's normal is within a corner's three, nothing in the piece is lower than that corner.
proof fn corner_is_lowest(a: Face, b: Face, c: Face, corner: Spot, other: Face, spot: Spot) {
  require height(a, corner) == 0, height(b, corner) == 0, height(c, corner) == 0
  require is_within(other.normal, a.normal, b.normal, c.normal)
  require corner.scale > 0, spot.scale > 0, height(other, corner) >= 0
  require height(a, spot) >= 0, height(b, spot) >= 0, height(c, spot) >= 0
  claim height(other, spot) >= 0
  claim if height(a, spot) > 0
      and height(b, spot) > 0
      and height(c, spot) > 0
      and not is_zero(other.normal) {
    height(other, spot) > 0
  }

  height_from_corner(a, b, c, corner, other, spot)
  parts_are_not_all_zero(other.normal, a.normal, b.normal, c.normal)
}

spec fn is_zero(v: Vector) -> Bool { v.x == 0 and v.y == 0 and v.z == 0 }

proof fn parts_are_not_all_zero(aim: Vector, a: Vector, b: Vector, c: Vector) {
  require det(a, b, c) != 0
  claim is_zero(aim) or det(aim, b, c) != 0 or det(a, aim, c) != 0 or det(a, b, aim) != 0

  prove det(a, b, c) * aim.x == det(aim, b, c) * a.x + det(a, aim, c) * b.x + det(a, b, aim) * c.x
  prove det(a, b, c) * aim.y == det(aim, b, c) * a.y + det(a, aim, c) * b.y + det(a, b, aim) * c.y
  prove det(a, b, c) * aim.z == det(aim, b, c) * a.z + det(a, aim, c) * b.z + det(a, b, aim) * c.z
}

// ## Tilting

// A plane's normal, or its opposite.
spec fn is_small(v: Vector) -> Bool {
  -32768 <= v.x <= 32768 and -32768 <= v.y <= 32768 and -32768 <= v.z <= 32768
}

// Each part of the tilt outweighs the next, and the aim outweighs them all.
spec fn tilted(aim: Vector) -> Vector {
  opaque
  if not is_small(aim) { return aim }
  Vector {
    x: aim.x * (1 << 99) + (1 << 66),
    y: aim.y * (1 << 99) + (1 << 33),
    z: aim.z * (1 << 99) + 1,
  }
}

// A tilted aim is to one side of any two faces that meet, and that's the aim's side if it had one.
proof fn tilt_breaks_ties(aim: Vector, a: Vector, b: Vector, other: Vector) {
  require is_small(aim), is_small(a), is_small(b)
  claim if det(other, a, b) != 0 { det(tilted(aim), a, b) != 0 }
  claim if det(aim, a, b) != 0 { same_sign(det(aim, a, b), det(tilted(aim), a, b)) }

  (x, y, z) = (a.y * b.z - a.z * b.y, a.z * b.x - a.x * b.z, a.x * b.y - a.y * b.x)
  prove x.abs() <= 1 << 31, y.abs() <= 1 << 31, z.abs() <= 1 << 31
  prove det(tilted(aim), a, b) == det(aim, a, b) * (1 << 99) + x * (1 << 66) + y * (1 << 33) + z
  prove if det(other, a, b) != 0 { x != 0 or y != 0 or z != 0 }
}

// ## Cutting off a corner

// The determinants of five vectors aren't independent (Grassmann and Plücker).
proof fn dets_are_related(shared: Vector, p: Vector, q: Vector, r: Vector, s: Vector) {
  claim det(shared, p, q) * det(shared, r, s)
      - det(shared, p, r) * det(shared, q, s)
      + det(shared, p, s) * det(shared, q, r)
    == 0
}

spec fn sign_of_product(a: Int, b: Int) -> Int {
  if same_sign(a, b) { 1 } else if same_sign(a, -b) { -1 } else { 0 }
}

// So of the three terms, one is positive just if another is negative.
proof fn signs_are_related(shared: Vector, p: Vector, q: Vector, r: Vector, s: Vector) {
  spec terms = [
    sign_of_product(det(shared, p, q), det(shared, r, s)),
    -sign_of_product(det(shared, p, r), det(shared, q, s)),
    sign_of_product(det(shared, p, s), det(shared, q, r)),
  ]
  claim terms.has(1) == terms.has(-1)

  dets_are_related(shared, p, q, r, s)
}

spec fn is_odd(a: Bool, b: Bool, c: Bool) -> Bool { (a != b) != c }

// Whether `aim` has a positive multiple of at least one of the three normals.
spec fn leans_toward(aim: Vector, a: Vector, b: Vector, c: Vector) -> Bool {
  whole = det(a, b, c)
  same_sign(whole, det(aim, b, c))
    or same_sign(whole, det(a, aim, c))
    or same_sign(whole, det(a, b, aim))
}

// An aim is between a lost corner's normals just if it's between an odd number of the three sets
// that have the cut's normal in place of one of them.
proof fn aim_is_handed_on(aim: Vector, a: Vector, b: Vector, c: Vector, cut: Vector) {
  require is_small(aim), is_small(a), is_small(b), is_small(c), is_small(cut)
  require leans_toward(cut, a, b, c)

  spec tilt = tilted(aim)
  claim is_between(tilt, a, b, c)
    == is_odd(is_between(tilt, a, b, cut), is_between(tilt, a, c, cut), is_between(tilt, b, c, cut))

  det_alternates(a, b, c)
  det_alternates(a, b, cut)
  det_alternates(a, c, cut)
  det_alternates(b, c, cut)
  det_alternates(tilt, a, b)
  det_alternates(tilt, a, c)
  det_alternates(tilt, b, c)
  det_alternates(tilt, a, cut)
  det_alternates(tilt, b, cut)
  det_alternates(tilt, c, cut)
  tilt_breaks_ties(aim, a, b, c)
  tilt_breaks_ties(aim, a, c, b)
  tilt_breaks_ties(aim, b, c, a)
  tilt_breaks_ties(aim, a, cut, b)
  tilt_breaks_ties(aim, a, cut, c)
  tilt_breaks_ties(aim, b, cut, a)
  tilt_breaks_ties(aim, b, cut, c)
  tilt_breaks_ties(aim, c, cut, a)
  tilt_breaks_ties(aim, c, cut, b)
  signs_are_related(a, b, c, cut, tilt)
  signs_are_related(b, a, c, cut, tilt)
  signs_are_related(c, a, b, cut, tilt)
  signs_are_related(cut, a, b, c, tilt)
  signs_are_related(tilt, a, b, c, cut)
}

// Whether the corner where these faces meet is the lowest in the aim's direction.
spec fn is_lowest(aim: Vector, faces: [Face], meeting: [Size; 3]) -> Bool {
  [a, b, c] = meeting
  a < faces.size
    and b < faces.size
    and c < faces.size
    and is_between(tilted(aim), faces[a].normal, faces[b].normal, faces[c].normal)
}

spec fn opposite(face: Face) -> Face {
  require is_plane(face)

  Face {
    normal: Vector { x: -face.normal.x, y: -face.normal.y, z: -face.normal.z },
    offset: -face.offset,
  }
}

spec fn is_plane(face: Face) -> Bool {
  is_small(face.normal) and not is_zero(face.normal) and -(1 << 31) <= face.offset <= 1 << 31
}

proof fn opposite_negates(face: Face, spot: Spot, a: Vector, b: Vector) {
  require is_plane(face)
  claim height(opposite(face), spot) == -height(face, spot)
  claim det(opposite(face).normal, a, b) == -det(face.normal, a, b)
}

// A corner that's cut off isn't the highest above the cut, since one that's kept is higher.
proof fn lost_is_not_highest(a: Face, b: Face, c: Face, cut: Face, lost: Spot, kept: Spot) {
  require det(a.normal, b.normal, c.normal) != 0, lost.scale > 0, kept.scale > 0
  require height(a, lost) == 0, height(b, lost) == 0, height(c, lost) == 0
  require height(a, kept) >= 0, height(b, kept) >= 0, height(c, kept) >= 0
  require is_plane(cut), height(cut, lost) <= 0, height(cut, kept) > 0
  claim leans_toward(cut.normal, a.normal, b.normal, c.normal)

  away = opposite(cut)
  opposite_negates(cut, lost, b.normal, c.normal)
  opposite_negates(cut, kept, a.normal, c.normal)
  opposite_negates(cut, kept, a.normal, b.normal)
  if is_within(away.normal, a.normal, b.normal, c.normal) {
    corner_is_lowest(a, b, c, lost, away, kept)
  }
}

proof fn untilted_is_within(aim: Vector, a: Vector, b: Vector, c: Vector) {
  require is_small(aim), is_small(a), is_small(b), is_small(c), is_between(tilted(aim), a, b, c)
  claim is_within(aim, a, b, c)

  tilt_breaks_ties(aim, a, b, c)
  tilt_breaks_ties(aim, a, c, b)
  tilt_breaks_ties(aim, b, c, a)
}
