// Runs the real server on a simulated network, disk and clock, for the tests in scenes/. The clock
// starts on 2027-03-01, just after 09:00 UTC.
import server/scenarios

const admin_settings: List<Text> = ["ADMIN_NAME=head", "ADMIN_PASSWORD=head password"]

pub fn with_server(scenario: fn()) {
  scenarios.run(main, settings: admin_settings.map(it => it[..]), scenario)
}

pub fn with_old_data(folder: [(Str, [u8])], scenario: fn()) {
  paths = folder.map(((name, _)) => "data/{name}")
  files = List.filled_by(paths.size, i => (paths[i][..], folder[i].1))
  scenarios.run(main, settings: admin_settings.map(it => it[..]), files: files, scenario)
}

// The data folder that the first release wrote, without the files that only reserve room. It has
// the first four passages of `blog` in scenes/names.tests, and then one from the year 0024 with
// each quote and dash in its tags.
pub const first_release = embed "../fixtures/first_release/"

// The same from the last release that had no list. It has the passages that `check_regions_differ`
// in scenes/trending.tests expects.
pub const before_trending = embed "../fixtures/before_trending/"

// The same from the last release that kept the dot of İ. It has the five passages of `ipek` in
// scenes/names.tests.
pub const dotted_names = embed "../fixtures/dotted_names/"
