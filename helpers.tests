// Short ways to write shapes in tests.

import ./geometry { Point }

pub fn point(x: Int, y: Int) -> Point { Point { x: i32(x), y: i32(y) } }
