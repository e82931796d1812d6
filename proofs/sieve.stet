// Why a half of the map has no contact that the whole lacks.

part of sieve

proof fn has_no_more_contacts(
  some_corners: [Corner],
  some_runs: [Run],
  corners: [Corner],
  runs: [Run],
) {
  require every corner in some_corners { corners.has(corner) }
  require every run in some_runs { runs.has(run) }
  claim every place: Int {
    if is_contact(some_corners, some_runs, place) { is_contact(corners, runs, place) }
  }
}
