// These tests run the real server on a simulated network, disk and clock. The clock starts on
// 2027-03-01, just after 09:00 UTC.

import server/scenarios

const admin_settings: List<Text> = ["ADMIN_NAME=head", "ADMIN_PASSWORD=head password"]

pub fn with_server(scenario: fn()) {
  scenarios.run(main, settings: admin_settings.map(it => it[..]), scenario)
}

// The data folder that the first release wrote, without the files that only reserve room. It has
// `blog_passages[..4]`, and then one from the year 0024 with each quote and dash in its tags.
const first_release = embed "../fixtures/first_release/"

// The same from the last release that had no list. It has the passages of `check_regions_differ`.
pub const before_trending = embed "../fixtures/before_trending/"

// The same from the last release that kept the dot of İ. It has `ipek_passages`.
pub const dotted_names = embed "../fixtures/dotted_names/"

pub fn with_old_data(folder: [(Str, [u8])] = first_release, scenario: fn()) {
  paths = folder.map(((name, _)) => "data/{name}")
  files = List.filled_by(paths.size, i => (paths[i][..], folder[i].1))
  scenarios.run(main, settings: admin_settings.map(it => it[..]), files: files, scenario)
}
