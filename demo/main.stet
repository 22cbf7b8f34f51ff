// A program that uses the package. It looks for clusters in a month of complaints.
import hotspots

data Complaints { region: Text, town: Text, street: Text, kind: List<Text>, count: Int }

fn row(region: Str, town: Str, street: Str, kind: List<Text>, count: Int) -> Complaints {
  Complaints { region, town, street, kind, count }
}

fn this_month() -> List<Complaints> {
  [
    row("North", "Ashby", "Mill Lane", ["noise", "music"], 42),
    row("North", "Ashby", "High Street", ["waste", "litter"], 9),
    row("North", "Ashby", "Church Road", ["roads", "potholes"], 8),
    row("North", "Ashby", "Park Row", ["noise", "dogs"], 6),
    row("South", "Dale", "Station Road", ["roads", "potholes"], 7),
    row("South", "Elm", "The Green", ["roads", "potholes"], 9),
    row("South", "Fenwick", "Bridge Street", ["waste", "bins"], 5),
    row("West", "Ford", "The Quay", ["roads", "potholes"], 4),
  ]
}

fn last_month() -> List<Complaints> {
  [
    row("North", "Ashby", "Mill Lane", ["noise", "music"], 40),
    row("North", "Ashby", "High Street", ["waste", "litter"], 24),
    row("South", "Elm", "The Green", ["roads", "potholes"], 1),
  ]
}

fn address(complaints: Complaints) -> List<Text> {
  [complaints.region, complaints.town, complaints.street]
}

fn name_of(path: [Text], whole: Str) -> Text {
  if path.is_empty() { copy whole } else { path.join(" > ") }
}

fn print_by_address(title: Str, rows: [Complaints], max_lines: Int?, least_share: Int = 0) {
  report = hotspots.find(
    rows,
    each => each.count,
    address,
    threshold: 20,
    max_lines: max_lines,
    least_share: least_share,
  )
  Console.print("{title}, at a threshold of {report.threshold}")
  for spot in report.spots {
    Console.print("  {name_of(spot.place, "anywhere")}: {spot.own} of {spot.total}")
  }

  Console.print("  remainder: {report.remainder}")
}

fn print_by_address_and_kind(rows: [Complaints]) {
  report =
    hotspots.find_crossed(rows, each => each.count, address, each => each.kind, threshold: 20)
  Console.print("By address and kind, at a threshold of {report.threshold}")
  for spot in report.spots {
    (area, kind) = spot.place
    Console.print(
      "  {name_of(area, "anywhere")}, {name_of(kind, "any kind")}: {spot.own} of {spot.total}"
    )
  }

  Console.print("  remainder: {report.remainder}")
}

// Swapping the months finds the falls.
fn print_rises(title: Str, rows: [Complaints], baseline: [Complaints]) {
  both = rows.map(each => (address(each), each.count, 0))
    + baseline.map(each => (address(each), 0, each.count))
  report = hotspots.find_against(
    both,
    each => each.1,
    each => each.2,
    each => each.0,
    threshold: 10,
    least_rise: 50,
  )
  Console.print("{title}, at a threshold of {report.threshold}")
  for spot in report.spots {
    Console.print("  {name_of(spot.place, "anywhere")}: {spot.own} against {spot.expected_own}")
  }

  Console.print("  remainder: {report.remainder} against {report.expected_remainder}")
}

fn main() {
  rows = this_month()
  print_by_address("By address", rows, none)
  print_by_address("In two lines", rows, 2)
  print_by_address("With 25% or more", rows, none, least_share: 2500)
  print_by_address_and_kind(rows)
  print_rises("Up since last month", rows, last_month())
  print_rises("Down since last month", last_month(), rows)
}
