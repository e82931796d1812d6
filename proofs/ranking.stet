// Why each zoom shows the places that were kept for it.

part of ranking

// `by_ring` gives each of the rings' points the rank of its place.
spec fn are_spread(rings: [Ring], ranks: [u8], by_ring: [List<u8>]) -> Bool {
  by_ring.size == rings.size and every k in 0..rings.size {
    by_ring[k] == rings[k].places.map(place => ranks.get(place) else 0)
  }
}

// Going by the ranks of a ring's points is the same as going by those of its places.
proof fn shows_the_kept(topology: Topology, ranks: [u8], by_ring: [List<u8>], zoom: Int) {
  require ranks.size == topology.places.count(), by_ring.size == topology.rings.size
  require every k in 0..topology.rings.size {
    by_ring[k] == topology.rings[k].places.map(place => ranks[place])
  }

  claim are_left(
    topology.rings,
    zooms.shown(zoom, ranks),
    zooms.map_at(zoom, topology.places.outlines, by_ring),
  )
}
