// How a map's outlines fit together, which doesn't depend on any tolerance.

import ./geometry { Point, point_count }
import ./junction_rules { is_junction }
import ./junctions
import ./places { Places, Ring }

// There's a ring for each outline, and `is_pinned` says whether each place is a junction.
pub type Topology {
  pub readonly places: Places,
  pub readonly rings: List<Ring>,
  pub readonly is_pinned: List<Bool>,
}
  claim @places.has_rings(@rings) and @places.are_all_visited()
  claim @is_pinned.size == @places.count()
  claim every place in 0..@is_pinned.size {
    @is_pinned[place] == is_junction(@places.outlines, @places.point(place))
  }

// Without `inline` here, the compiler inlines `Places.rings` instead, and that loop then takes more
// instructions for each point.
pub inline fn Topology.new(outlines: [List<Point>]) -> Topology {
  proved require point_count(outlines) <= 1 << 56
  claim result.places.outlines == outlines

  all_places = Places(outlines)
  rings = all_places.rings(outlines)
  is_pinned = junctions.find(all_places, rings)
  Topology { places: all_places, rings, is_pinned }
}

// `is_kept` has an entry for each place, and marks all the junctions.
pub spec fn Topology.keeps_junctions(self, is_kept: [Bool]) -> Bool {
  is_kept.size == @places.count() and every place in 0..is_kept.size {
    is_kept[place] or not is_junction(@places.outlines, @places.point(place))
  }
}
