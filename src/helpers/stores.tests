// Stores that earlier versions of the program wrote, oldest first. Never write one again with a
// later version, or it would stop showing that old data opens.
import ../main { play_on }
import ./town { Town }
import ./users { signed_in }

// This is from before the checks on applicants, hearing dates and row numbers.
// - DP-0001 was given to Rae, who had scored its open space.
// - DP-0002 and DP-0003 have hearings in the years 1 and 9999.
// - DP-0004 was opened for Ann while she was disabled, from an index with row numbers.
pub const before_entry_checks = embed "../old_stores/1_before_entry_checks/"

// DP-0001 is Mill Yard, with 45 firm points. DP-0002 was opened with "A-101 Site plan Rev B".
pub const before_marks = embed "../old_stores/2_before_marks/"

// Pat opened DP-0001 on January 4, 2027 and wrote a note on the 5th, and Max recorded a
// resubmission on the 7th.
pub const before_last_activity = embed "../old_stores/3_before_last_activity/"

// This is from when a resubmission saved its new sheets' titles and marks in two maps. DP-0001 was
// `ready_town()`, until Pat revised L-101, withdrew C-101, and added S-10 rev P1 and S-2.
pub const before_one_sheet_shape = embed "../old_stores/4_before_one_sheet_shape/"

// Starts the server on one of those, and runs a scene about its proposal `id`. The admin stands in
// for Pat, whose password only worked when the store was saved.
pub fn play_saved(store: [(Str, [u8])], id: Str, scene: fn(Town)) {
  paths = store.map(((name, _)) => Text("data/{name}"))
  files = List.filled_by(paths.size, i => (paths[i][..], store[i].1))
  play_on(files, () => scene(Town.existing(signed_in("admin"), id)))
}
