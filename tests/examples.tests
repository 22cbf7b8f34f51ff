// Makes the four calls on rows that a test writes out. A row has its paths and then its weights,
// and a path has / between its steps. There are no tests here.

import hotspots { BaselineReport, Report }

// All of a report. `lines` has each spot and then the remainder, with * for an empty path.
pub data Summary { lines: List<Text>, threshold: Int, was_raised: Bool, charged_to: List<Size?> }

pub fn Summary.spot_count(self) -> Int { @lines.size - 1 }

pub fn one_path(
  rows: [(Str, Int)],
  threshold: Int,
  max_lines: Int? = none,
  share: Int = 0,
) -> Summary {
  report = hotspots.find(rows, row => row.1, row => steps_of(row.0), threshold, max_lines, share)
  summary_of(report, path => name_of(path))
}

pub fn two_paths(
  rows: [(Str, Str, Int)],
  threshold: Int,
  max_lines: Int? = none,
  share: Int = 0,
) -> Summary {
  report = hotspots.find_crossed(
    rows,
    row => row.2,
    row => steps_of(row.0),
    row => steps_of(row.1),
    threshold,
    max_lines,
    share,
  )
  summary_of(report, names_of)
}

pub fn one_path_against(
  rows: [(Str, Int, Int)],
  threshold: Int,
  max_lines: Int? = none,
  least_rise: Int = 0,
  share: Int = 0,
) -> Summary {
  report = hotspots.find_against(
    rows,
    row => row.1,
    row => row.2,
    row => steps_of(row.0),
    threshold,
    max_lines,
    least_rise,
    share,
  )
  summary_against(report, path => name_of(path))
}

pub fn two_paths_against(
  rows: [(Str, Str, Int, Int)],
  threshold: Int,
  max_lines: Int? = none,
  least_rise: Int = 0,
  share: Int = 0,
) -> Summary {
  report = hotspots.find_crossed_against(
    rows,
    row => row.2,
    row => row.3,
    row => steps_of(row.0),
    row => steps_of(row.1),
    threshold,
    max_lines,
    least_rise,
    share,
  )
  summary_against(report, names_of)
}

fn steps_of(path: Str) -> List<Text> {
  if path.is_empty() { [] } else { path.split('/').map(step => copy step) }
}

fn name_of(path: [Text]) -> Text {
  if path.is_empty() { "*" } else { path.join("/") }
}

fn names_of(place: (List<Text>, List<Text>)) -> Text { "{name_of(place.0)}, {name_of(place.1)}" }

fn summary_of<Place>(report: Report<Place>, name: fn(Place) -> Text) -> Summary {
  spots = report.spots.map(spot => "{name(spot.place)}: {spot.own} of {spot.total}")
  Summary {
    lines: spots + ["remainder: {report.remainder}"],
    threshold: report.threshold,
    was_raised: report.was_raised,
    charged_to: report.charged_to,
  }
}

fn summary_against<Place>(report: BaselineReport<Place>, name: fn(Place) -> Text) -> Summary {
  spots = report.spots.map(spot => {
    own = "{spot.own} against {spot.expected_own}"
    "{name(spot.place)}: {own}, of {spot.total} against {spot.expected_total}"
  })

  Summary {
    lines: spots + ["remainder: {report.remainder} against {report.expected_remainder}"],
    threshold: report.threshold,
    was_raised: report.was_raised,
    charged_to: report.charged_to,
  }
}

// Rows that tests in several files use.

// These weigh 74.
pub const complaints: List<(Str, Str, Int)> = [
  ("North/Ashby/Mill Lane", "noise", 42),
  ("North/Ashby/High Street", "litter", 12),
  ("North/Ashby/Park Row", "dogs", 11),
  ("South/Dale/The Green", "litter", 9),
]

pub const by_address: List<(Str, Int)> = complaints.map(row => (row.0, row.2))

pub const against_nothing: List<(Str, Int, Int)> = complaints.map(row => (row.0, row.2, 0))

// These weigh 578, and 556 was expected.
pub const months: List<(Str, Int, Int)> = [
  ("North/Ashby/Mill Lane", 28, 1),
  ("North/Ashby/High Street", 520, 495),
  ("South/Dale/The Green", 30, 60),
]

// Mill Lane rose, but its fall in litter hides that until a spot takes all the litter.
pub const hidden_by_litter: List<(Str, Str, Int, Int)> = [
  ("Mill Lane", "noise", 9, 1),
  ("Mill Lane", "dogs", 9, 1),
  ("Mill Lane", "litter", 0, 10),
  ("High Street", "litter", 9, 0),
  ("Park Row", "litter", 9, 0),
  ("Quay", "litter", 9, 0),
  ("The Green", "smoke", 0, 7),
]

// The same, where Mill Lane is in a town, and so has more steps than the spot that uncovers it.
pub const hidden_in_a_town: List<(Str, Str, Int, Int)> = [
  ("Ashby/Mill Lane", "noise", 9, 1),
  ("Ashby/Mill Lane", "dogs", 9, 1),
  ("Ashby/Mill Lane", "litter", 0, 10),
  ("Brook", "litter", 9, 0),
  ("Dale", "litter", 9, 0),
  ("Elm", "litter", 9, 0),
  ("Ford", "smoke", 0, 7),
]
