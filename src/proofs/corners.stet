// The algebra of one corner: where it is, and what it says about the spots around it.
part of convex

spec fn Corner.spot(self) -> Spot {
  Spot { x: @scaled.x, y: @scaled.y, z: @scaled.z, scale: @scale }
}

// It's positive on the piece's side of the face.
spec fn height(face: Face, spot: Spot) -> Int {
  opaque
  face.normal.x * spot.x
    + face.normal.y * spot.y
    + face.normal.z * spot.z
    - face.offset * spot.scale
}

// The determinant. It's 0 unless three faces with these normals meet at just one spot.
spec fn det(a: Vector, b: Vector, c: Vector) -> Int {
  opaque
  a.x * (b.y * c.z - b.z * c.y) + a.y * (b.z * c.x - b.x * c.z) + a.z * (b.x * c.y - b.y * c.x)
}

// Whether the corner is at the one spot where its three faces meet.
spec fn Corner.is_on(self, faces: [Face]) -> Bool {
  [a, b, c] = @faces
  a < b < c < faces.size
    and @scale > 0
    and det(faces[a].normal, faces[b].normal, faces[c].normal) != 0
    and height(faces[a], @spot()) == 0
    and height(faces[b], @spot()) == 0
    and height(faces[c], @spot()) == 0
}

// Whether it's also outside none of the other faces.
spec fn Corner.is_corner_of(self, faces: [Face]) -> Bool {
  @is_on(faces) and every face in faces { height(face, @spot()) >= 0 }
}

// What Cramer's rule can give for 16-bit normals and 32-bit offsets, so that heights fit an i128.
spec fn Corner.is_in_range(self) -> Bool {
  most = 1 << 64
  0 <= @scale <= 1 << 48
    and -most <= @scaled.x <= most
    and -most <= @scaled.y <= most
    and -most <= @scaled.z <= most
}

// Cramer's rule puts the spot on all three faces.
proof fn meets_by_cramer(p: Face, q: Face, r: Face, spot: Spot, sign: Int) {
  require spot.scale == det(p.normal, q.normal, r.normal) * sign
  require spot.x
    == (
      (q.normal.y * r.normal.z - q.normal.z * r.normal.y) * p.offset
        + (r.normal.y * p.normal.z - r.normal.z * p.normal.y) * q.offset
        + (p.normal.y * q.normal.z - p.normal.z * q.normal.y) * r.offset
    ) * sign
  require spot.y
    == (
      (q.normal.z * r.normal.x - q.normal.x * r.normal.z) * p.offset
        + (r.normal.z * p.normal.x - r.normal.x * p.normal.z) * q.offset
        + (p.normal.z * q.normal.x - p.normal.x * q.normal.z) * r.offset
    ) * sign
  require spot.z
    == (
      (q.normal.x * r.normal.y - q.normal.y * r.normal.x) * p.offset
        + (r.normal.x * p.normal.y - r.normal.y * p.normal.x) * q.offset
        + (p.normal.x * q.normal.y - p.normal.y * q.normal.x) * r.offset
    ) * sign
  claim height(p, spot) == 0, height(q, spot) == 0, height(r, spot) == 0
}

proof fn det_alternates(a: Vector, b: Vector, c: Vector) {
  claim det(a, b, c) == -det(b, a, c), det(a, b, c) == -det(a, c, b), det(a, b, c) == -det(c, b, a)
  claim det(a, b, c) == det(b, c, a), det(a, b, c) == det(c, a, b)
}

// Measured from where three faces meet, any height is a mix of the heights above those three.
proof fn height_from_corner(a: Face, b: Face, c: Face, corner: Spot, other: Face, spot: Spot) {
  require height(a, corner) == 0, height(b, corner) == 0, height(c, corner) == 0
  claim det(a.normal, b.normal, c.normal)
      * (corner.scale * height(other, spot) - spot.scale * height(other, corner))
    == corner.scale * (
      det(other.normal, b.normal, c.normal) * height(a, spot)
        + det(a.normal, other.normal, c.normal) * height(b, spot)
        + det(a.normal, b.normal, other.normal) * height(c, spot)
    )
}

// A spot on the line from one to another, with a weight for each.
spec fn mix(first: Spot, first_weight: Int, second: Spot, second_weight: Int) -> Spot {
  Spot {
    x: first.x * first_weight + second.x * second_weight,
    y: first.y * first_weight + second.y * second_weight,
    z: first.z * first_weight + second.z * second_weight,
    scale: first.scale * first_weight + second.scale * second_weight,
  }
}

proof fn height_of_mix(
  face: Face,
  first: Spot,
  first_weight: Int,
  second: Spot,
  second_weight: Int,
) {
  claim height(face, mix(first, first_weight, second, second_weight))
    == height(face, first) * first_weight + height(face, second) * second_weight
}

// A cut that passes between two spots of an edge meets that edge at just one spot.
proof fn cut_meets_edge(a: Face, b: Face, c: Face, cut: Face, lost: Spot, kept: Spot) {
  require det(a.normal, b.normal, c.normal) != 0
  require height(a, lost) == 0, height(b, lost) == 0, height(c, lost) == 0
  require height(a, kept) == 0, height(b, kept) == 0
  require lost.scale > 0, kept.scale > 0, height(cut, lost) <= 0, height(cut, kept) > 0
  claim det(a.normal, b.normal, cut.normal) != 0

  height_from_corner(a, b, c, lost, cut, kept)
}

// That spot is between the two, so it's outside no face that both are inside.
proof fn crossing_is_between(
  a: Face,
  b: Face,
  cut: Face,
  lost: Spot,
  kept: Spot,
  crossing: Spot,
  other: Face,
) {
  require det(a.normal, b.normal, cut.normal) != 0
  require height(a, lost) == 0, height(b, lost) == 0, height(a, kept) == 0, height(b, kept) == 0
  require height(a, crossing) == 0, height(b, crossing) == 0, height(cut, crossing) == 0
  require lost.scale > 0, kept.scale > 0, crossing.scale > 0
  require height(cut, lost) <= 0,
    height(cut, kept) > 0,
    height(other, lost) >= 0,
    height(other, kept) >= 0
  claim height(other, crossing) >= 0

  (up, down) = (height(cut, kept), -height(cut, lost))
  between = mix(lost, up, kept, down)
  height_of_mix(other, lost, up, kept, down)
  prove height(a, between) == 0, height(b, between) == 0, height(cut, between) == 0
  height_from_corner(a, b, cut, crossing, other, between)

  // Both are on all three faces, so they're the same spot, at different scales.
  prove crossing.scale * height(other, between) == between.scale * height(other, crossing)
}
