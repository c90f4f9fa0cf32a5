// Why a piece's corners are real ones, and why it has volume.
//
// Each edge has an even number of corners. So an edge that loses an odd number to a cut also keeps
// one, and the new corner is between the two.
part of convex

spec fn has_edge(faces: [Size; 3], edge: Edge) -> Bool {
  [a, b, c] = faces
  edge == (a, b) or edge == (a, c) or edge == (b, c)
}

spec fn loses_a_corner(edge: Edge, corners: [Corner], cut: Face) -> Bool {
  any lost in corners { has_edge(lost.faces, edge) and height(cut, lost.spot()) <= 0 }
}

// Whether an edge goes from a corner that's cut off to one that's kept.
spec fn is_crossing(edge: Edge, corners: [Corner], cut: Face) -> Bool {
  loses_a_corner(edge, corners, cut)
    and any kept in corners { has_edge(kept.faces, edge) and height(cut, kept.spot()) > 0 }
}

proof fn crossing_is_corner(faces: [Face], corners: [Corner], cut: Face, edge: Edge, made: Corner) {
  require every corner in corners { corner.is_corner_of(faces) }
  require is_crossing(edge, corners, cut)
  require made.faces[0] == edge.0, made.faces[1] == edge.1, made.faces[2] == faces.size
  require made.is_on_if_they_meet(faces + [cut])
  claim made.is_corner_of(faces + [cut])

  if corners.first_where(lost => has_edge(lost.faces, edge) and height(cut, lost.spot()) <= 0)
        is some(lost)
      and corners.first_where(kept => has_edge(kept.faces, edge) and height(cut, kept.spot()) > 0)
        is some(kept) {
    [p, q, r] = lost.faces
    third = if edge == (p, q) { r } else if edge == (p, r) { q } else { p }
    (a, b) = (faces[edge.0], faces[edge.1])
    det_alternates(faces[p].normal, faces[q].normal, faces[r].normal)
    cut_meets_edge(a, b, faces[third], cut, lost.spot(), kept.spot())
    prove every other in faces { height(other, made.spot()) >= 0 } by {
      crossing_is_between(a, b, cut, lost.spot(), kept.spot(), made.spot(), other)
    }
  }
}

spec fn Corner.is_on_if_they_meet(self, faces: [Face]) -> Bool {
  [a, b, c] = @faces
  if a < b < c < faces.size and det(faces[a].normal, faces[b].normal, faces[c].normal) != 0 {
    @is_on(faces)
  }
}

// A spot inside a piece can be drawn toward a corner until it's on that corner's side of a cut.
proof fn cut_leaves_volume(faces: [Face], corners: [Corner], cut: Face) {
  require any spot: Spot { is_inside(spot, faces) }
  require every corner in corners { corner.is_corner_of(faces) }
  require any top in corners { height(cut, top.spot()) > 0 }
  claim any spot: Spot { is_inside(spot, faces + [cut]) }

  if corners.first_where(top => height(cut, top.spot()) > 0) is some(top) {
    prove every spot: Spot {
      if is_inside(spot, faces) {
        any drawn: Spot { is_inside(drawn, faces + [cut]) }
      }
    } by {
      pull = height(cut, spot).abs() + 1
      near = mix(spot, 1, top.spot(), pull)
      height_of_mix(cut, spot, 1, top.spot(), pull)
      prove every face in faces { height(face, near) > 0 }

      // This is the spot that the claim asks for.
      prove is_inside(near, faces + [cut])
    }
  }
}
