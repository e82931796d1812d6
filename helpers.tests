// Short ways to write shapes in tests.

import ./geometry { Point }

pub fn point(x: Int, y: Int) -> Point { Point { x: i32(x), y: i32(y) } }

pub fn path(pairs: [(Int, Int)]) -> List<Point> { pairs.map(((x, y)) => point(x, y)) }
