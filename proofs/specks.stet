// Why outlines that share a point are hidden together.

part of specks

pub proof fn ranks_still_agree(
  topology: Topology,
  is_held: [Bool],
  tolerances: [u32],
  ranks: [u8],
  by_ring: [List<u8>],
) {
  require topology.keeps_junctions(is_held), ranks.size == is_held.size
  require by_ring.size == topology.rings.size,
    every k, ring in topology.rings { by_ring[k].size == ring.points.size }
  require every k, ring in topology.rings {
    every i, place in ring.places {
      by_ring[k][i] == max(ranks[place], first_shown(ring, is_held, tolerances))
    }
  }

  claim zooms.ranks_agree(topology.places.outlines, by_ring)

  topology.places.are_distinct()
  prove every ring in topology.rings {
    every other in topology.rings {
      every p in ring.points {
        if other.points.has(p) and not ring.kept(is_held).has(true) {
          first_shown(ring, is_held, tolerances) == first_shown(other, is_held, tolerances)
        }
      }
    }
  } by {
    appear_together(topology.places, ring, other, p, is_held, tolerances)
  }
}

proof fn appear_together(
  all_places: Places,
  ring: Ring,
  other: Ring,
  p: Point,
  is_held: [Bool],
  tolerances: [u32],
) {
  require all_places.has_ring(ring), all_places.has_ring(other), is_held.size == all_places.count()
  require ring.points.has(p), other.points.has(p), not ring.kept(is_held).has(true)
  require not speck_rules.has_junction(all_places.outlines, ring.points)
  claim first_shown(ring, is_held, tolerances) == first_shown(other, is_held, tolerances)

  shares_all_or_none(all_places.outlines, ring.points, other.points, p)
  prove not other.kept(is_held).has(true) by { all_places.are_distinct() }
  prove every tolerance in tolerances {
    is_speck(ring.points, tolerance) == is_speck(other.points, tolerance)
  } by {
    is_speck_too(ring.points, other.points, tolerance)
  }
}

proof fn is_speck_too(outline: [Point], other: [Point], tolerance: Int) {
  require every point in outline { other.has(point) }
  require every point in other { outline.has(point) }
  claim if is_speck(outline, tolerance) { is_speck(other, tolerance) }
}
