// A point's rank is the first zoom that shows it.

pub const max_count = 32
pub const never_shown: u8 = 255

// Returns true if these can be a map's tolerances, from zoom 0 on.
pub fn are_valid(tolerances: [u32]) -> Bool {
  for zoom in 1..tolerances.size {
    if tolerances[zoom] >= tolerances[zoom - 1] { return false }
  }

  1 <= tolerances.size <= max_count
}
