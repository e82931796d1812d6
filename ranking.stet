// Ranks a map's points for many zooms at once, with or without hiding its specks.

part proofs/ranking

import ./geometry { Point, point_count }
import ./map_rules { keeps_the_rules }
import ./places { Ring }
import ./speck_rules { is_put_off_or_held, is_usual_or_hidden, putting_off_only_hides }
import ./specks
import ./thinning {
  are_left, enough_keeps_the_rules, is_enough, places_to_keep, refine, thin_outlines,
}
import ./topology { Topology }
import ./zooms

// Returns the ranks of each outline's points.
pub fn rank_outlines(outlines: [List<Point>], tolerances: [u32]) -> List<List<u8>> {
  proved require point_count(outlines) <= 1 << 56 and 1 <= tolerances.size <= zooms.max_count
  claim result.size == outlines.size
  claim every k in 0..outlines.size { result[k].size == outlines[k].size }

  // Each rank is one of the zooms, or 255.
  claim every ranks in result {
    every rank in ranks { rank < tolerances.size or rank == 255 }
  }

  claim zooms.ranks_agree(outlines, result)

  // Zoom 0 is what thinning gives, and every zoom keeps the same rules at its own tolerance.
  claim if thin_outlines(outlines, tolerances[0]) returns thinned {
    zooms.map_at(0, outlines, result) == thinned
  }

  claim every zoom, tolerance in tolerances {
    keeps_the_rules(outlines, zooms.map_at(zoom, outlines, result), tolerance)
  }

  // This is for comparing it with a map whose specks are hidden.
  spec its_topology = Topology(outlines)
  claim are_spread(its_topology.rings, rank_places(its_topology, tolerances), result)

  topology = Topology(outlines)
  ranks = rank_places(topology, tolerances)
  by_ring = topology.rings.map(ring => ring.places.map(place => ranks[place]))
  prove every zoom in 0..tolerances.size {
    are_left(topology.rings, zooms.shown(zoom, ranks), zooms.map_at(zoom, outlines, by_ring))
  } by {
    shows_the_kept(topology, ranks, by_ring, zoom)
  }

  prove every zoom, tolerance in tolerances {
    keeps_the_rules(outlines, zooms.map_at(zoom, outlines, by_ring), tolerance)
  } by {
    enough_keeps_the_rules(
      topology,
      tolerance,
      zooms.shown(zoom, ranks),
      zooms.map_at(zoom, outlines, by_ring),
    )
  }

  by_ring
}

// Does the same, but puts off each speck's ranks for as long as it's hidden.
pub fn rank_and_hide(outlines: [List<Point>], tolerances: [u32]) -> List<List<u8>> {
  proved require point_count(outlines) <= 1 << 56 and 1 <= tolerances.size <= zooms.max_count
  claim result.size == outlines.size
  claim every k in 0..outlines.size { result[k].size == outlines[k].size }

  // An outline is hidden whole or not at all, and only if it's a speck that has no junction.
  claim if rank_outlines(outlines, tolerances) returns usual {
    every k in 0..outlines.size {
      is_usual_or_hidden(outlines, outlines[k], tolerances, usual[k], result[k])
    }
  }

  // Every speck is hidden for as long as it's one, unless that would break another rule.
  claim if rank_outlines(outlines, tolerances) returns usual {
    every k in 0..outlines.size {
      is_put_off_or_held(outlines, outlines[k], tolerances, usual[k], result[k])
    }
  }

  // No gap opens, since a point is hidden in all of its outlines or in none.
  claim zooms.ranks_agree(outlines, result)

  topology = Topology(outlines)
  ranks = rank_places(topology, tolerances)
  is_held = specks.places_to_hold(topology, tolerances[0])
  by_ring = topology.rings.map(ring => {
    first = specks.first_zoom(ring, is_held, tolerances)
    ring.places.map(place => max(ranks[place], first))
  })

  spec unhidden = topology.rings.map(ring => ring.places.map(place => ranks[place]))
  prove every k in 0..topology.rings.size {
    is_usual_or_hidden(outlines, outlines[k], tolerances, unhidden[k], by_ring[k])
  } by {
    spec first = specks.first_shown(topology.rings[k], is_held, tolerances)
    putting_off_only_hides(outlines, outlines[k], tolerances, unhidden[k], by_ring[k], first)
  }

  prove every k in 0..topology.rings.size {
    is_put_off_or_held(outlines, outlines[k], tolerances, unhidden[k], by_ring[k])
  }

  prove zooms.ranks_agree(outlines, by_ring) by {
    specks.ranks_still_agree(topology, is_held, tolerances, ranks, by_ring)
  }

  by_ring
}

// Thins the map for zoom 0. Each later zoom starts from what the one before kept, and adds to it.
fn rank_places(topology: Topology, tolerances: [u32]) -> List<u8> {
  proved require 1 <= tolerances.size <= zooms.max_count

  claim result.size == topology.places.count()
  claim every rank in result { rank < tolerances.size or rank == 255 }
  claim zooms.shown(0, result) == places_to_keep(topology, tolerances[0])
  claim every zoom, tolerance in tolerances {
    is_enough(topology, tolerance, zooms.shown(zoom, result))
  }

  var is_kept = places_to_keep(topology, tolerances[0])
  var ranks = is_kept.map(kept => if kept { u8(0) } else { zooms.never_shown })
  spec first_kept = is_kept
  for zoom in 1..tolerances.size {
    invariant every rank in ranks { rank < zoom or rank == 255 }
    invariant zooms.shown(0, ranks) == first_kept and zooms.shown(zoom - 1, ranks) == is_kept
    invariant every done in 0..zoom {
      is_enough(topology, tolerances[done], zooms.shown(done, ranks))
    }

    refine(topology, tolerances[zoom], edit is_kept)
    zooms.show_from(u8(zoom), is_kept, edit ranks)
  }

  ranks
}
