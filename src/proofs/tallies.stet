// The bookkeeping of a cut. edges.stet and aims.stet each rest on whether some count of corners is
// odd, and a cut keeps both kinds of count in the same way.
part of convex

// A test of the three faces that meet at a corner.
spec type Probe = edge(Edge) | aim(Vector)

spec fn Probe.finds(self, faces: [Face], meeting: [Size; 3]) -> Bool {
  match self {
    :edge(edge) => has_edge(meeting, edge)
    :aim(aim) => is_small(aim) and is_lowest(aim, faces, meeting)
  }
}

spec fn Probe.tally(self, faces: [Face], corners: [Corner]) -> Int {
  corners.count(corner => @finds(faces, corner.faces))
}

// The tally of the corners that a new face will make on these edges.
spec fn Probe.new_tally(self, faces: [Face], edges: [Edge], new_face: Size) -> Int {
  edges.count(edge => @finds(faces, [edge.0, edge.1, new_face]))
}

// Each edge has an even number of corners, and an odd number are the lowest in each direction.
spec fn is_complete(corners: [Corner], faces: [Face]) -> Bool {
  every probe: Probe {
    probe.tally(faces, corners) % 2 == Int(probe is :aim(aim) and is_small(aim))
  }
}

// A tilted aim points into just one of the eight octants.
proof fn box_is_complete(faces: [Face], corners: [Corner]) {
  require faces.size == 6, corners.size == 8
  require every at, face in faces {
    way = if at % 2 == 0 { 1 } else { -1 }
    face.normal.x == (if at / 2 == 0 { way } else { 0 })
      and face.normal.y == (if at / 2 == 1 { way } else { 0 })
      and face.normal.z == (if at / 2 == 2 { way } else { 0 })
  }

  require every i, corner in corners {
    corner.faces[0] == i % 2 and corner.faces[1] == 2 + i / 2 % 2 and corner.faces[2] == 4 + i / 4
  }

  claim every probe: Probe {
    probe.tally(faces, corners) % 2 == Int(probe is :aim(aim) and is_small(aim))
  } by {
    prove corners == [
      corners[0],
      corners[1],
      corners[2],
      corners[3],
      corners[4],
      corners[5],
      corners[6],
      corners[7],
    ]
    if probe is :aim(aim) and is_small(aim) {
      tilt = tilted(aim)
      prove every i, corner in corners {
        is_lowest(aim, faces, corner.faces)
          == (i == Int(tilt.x < 0) + 2 * Int(tilt.y < 0) + 4 * Int(tilt.z < 0))
      }
    }
  }
}

// Whether one edge was added or removed, and what that does to each tally.
spec fn is_toggled(edge: Edge, was: Set<Edge>, now: Set<Edge>) -> Bool {
  (every other: Edge { now.has(other) == (was.has(other) != (other == edge)) })
    and every probe: Probe {
      every faces: List<Face> {
        every new_face: Size {
          change = probe.new_tally(faces, now.keys(), new_face)
            - probe.new_tally(faces, was.keys(), new_face)
          change.abs() == Int(probe.finds(faces, [edge.0, edge.1, new_face]))
        }
      }
    }
}

// The kept corners, and those to come on the crossing edges, stand in for the ones that were seen.
spec fn stand_in_for(
  seen: [Corner],
  kept: [Corner],
  crossing: Set<Edge>,
  faces: [Face],
  new_face: Size,
) -> Bool {
  (every edge: Edge {
    (
      Probe.edge(edge).tally(faces, seen) + Probe.edge(edge).tally(faces, kept)
        + Int(crossing.has(edge))
    ) % 2 == 0
  })
    and every probe: Probe {
      (
        probe.tally(faces, seen) + probe.tally(faces, kept)
          + probe.new_tally(faces, crossing.keys(), new_face)
      ) % 2 == 0
    }
}

// A probe finds a lost corner just if it finds an odd number of those on the corner's three edges.
proof fn lost_corner_is_replaced(
  faces: [Face],
  corners: [Corner],
  cut: Face,
  lost: Corner,
  new_face: Size,
) {
  require is_plane(cut), every face in faces { is_plane(face) }, new_face == faces.size
  require lost.is_corner_of(faces), every corner in corners { corner.is_corner_of(faces) }
  require height(cut, lost.spot()) <= 0, any kept in corners { height(cut, kept.spot()) > 0 }

  spec all = faces + [cut]
  spec a = lost.faces[0]
  spec b = lost.faces[1]
  spec c = lost.faces[2]
  claim every probe: Probe {
    probe.finds(all, lost.faces) == is_odd(
      probe.finds(all, [a, b, new_face]),
      probe.finds(all, [a, c, new_face]),
      probe.finds(all, [b, c, new_face]),
    )
  } by {
    if probe is :aim(aim)
        and is_small(aim)
        and corners.first_where(kept => height(cut, kept.spot()) > 0) is some(kept) {
      lost_is_not_highest(faces[a], faces[b], faces[c], cut, lost.spot(), kept.spot())
      aim_is_handed_on(aim, faces[a].normal, faces[b].normal, faces[c].normal, cut.normal)
    }
  }
}

// If no corner is below a face, then all of the piece is above it.
proof fn corners_bound(piece: Piece, face: Face) {
  require is_plane(face), every corner in piece.corners { height(face, corner.spot()) >= 0 }
  claim every spot: Spot {
    if piece.has(spot) { height(face, spot) > 0 }
  }

  prove Probe.aim(face.normal).tally(piece.faces, piece.corners) % 2 == 1

  if piece.corners.first_where(corner => is_lowest(face.normal, piece.faces, corner.faces))
      is some(lowest) {
    (a, b, c) =
      (piece.faces[lowest.faces[0]], piece.faces[lowest.faces[1]], piece.faces[lowest.faces[2]])
    untilted_is_within(face.normal, a.normal, b.normal, c.normal)
    prove every spot: Spot {
      if piece.has(spot) { height(face, spot) > 0 }
    } by {
      corner_is_lowest(a, b, c, lowest.spot(), face, spot)
    }
  }
}
