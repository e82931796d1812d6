// Calls the library on the generated tests' outlines. No other file in tests/ imports any of it.

import ../../borders
import ../../geometry
import ../../selection
import ../../topology { Topology }
import ./plane { Point }

data Arrays { xs: List<i32> = [], ys: List<i32> = [], starts: List<Int> = [] }

fn Arrays.new(outlines: [List<Point>]) -> Arrays {
  var arrays = Arrays {}
  for outline in outlines {
    arrays.starts.push(arrays.xs.size)
    arrays.xs.append(outline.map(point => i32(point.x)))
    arrays.ys.append(outline.map(point => i32(point.y)))
  }

  arrays
}

fn Arrays.outlines(self, size: Int) -> List<List<Point>> {
  points = List.filled_by(size, i => Point { x: @xs[i], y: @ys[i] })
  List.filled_by(@starts.size, k => copy points[@starts[k]..(@starts.get(k + 1) else size)])
}

fn Arrays.by_outline(self, ranks: [u8]) -> List<List<u8>> {
  expect ranks.size == @xs.size
  List.filled_by(@starts.size, k => copy ranks[@starts[k]..(@starts.get(k + 1) else ranks.size)])
}

pub fn thinned(outlines: [List<Point>], tolerance: u32) -> List<List<Point>> {
  var arrays = Arrays(outlines)
  size = borders.thin(edit arrays.xs, edit arrays.ys, edit arrays.starts, tolerance)
  arrays.outlines(size)
}

// Returns each outline's ranks.
pub fn ranked(outlines: [List<Point>], tolerances: [u32]) -> List<List<u8>> {
  arrays = Arrays(outlines)
  arrays.by_outline(borders.rank(arrays.xs, arrays.ys, arrays.starts, tolerances))
}

pub fn ranked_hiding(outlines: [List<Point>], tolerances: [u32]) -> List<List<u8>> {
  arrays = Arrays(outlines)
  arrays.by_outline(borders.rank_hiding_specks(arrays.xs, arrays.ys, arrays.starts, tolerances))
}

pub fn extracted(outlines: [List<Point>], ranks: [List<u8>], zoom: Int) -> List<List<Point>> {
  var arrays = Arrays(outlines)
  size = borders.extract(edit arrays.xs, edit arrays.ys, edit arrays.starts, ranks.flatten(), zoom)
  arrays.outlines(size)
}

// Returns the points that the outlines need for their own shapes. No export stops there, so
// this calls the library's first steps.
pub fn needed_for_shapes(outlines: [List<Point>], tolerance: u32) -> Set<Point> {
  narrowed = outlines.map(outline => outline.map(p => geometry.Point { x: i32(p.x), y: i32(p.y) }))
  topology = Topology(narrowed)
  var is_kept = copy topology.is_pinned
  selection.keep_shapes(topology.rings, tolerance, edit is_kept)
  needed = topology.places.points_marked(is_kept)
  Set.of(needed.map(p => Point { x: p.x, y: p.y }))
}
