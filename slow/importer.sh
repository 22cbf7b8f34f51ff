#!/bin/sh
# Adds the package to a new program, and proves that program's claims about its reports, as README.md
# tells callers to. An importer proves the package's lemmas again, and may take less for granted than
# `stet prove` does here, so the gate can pass where this fails. Run it from the project's top.
set -eu
package=$PWD
program=$(mktemp -d)
trap 'rm -rf "$program"' EXIT
cd "$program"
stet new . tool empty > /dev/null
stet add "$package" local/hotspots > /dev/null

cat > src/main.stet <<'END'
import local/hotspots { Report }
import local/hotspots/rules { Row }

data Entry { weight: Int, path: List<Text> }

fn report_on(entries: [Entry]) -> Report<List<Text>> {
  spec rows = entries.map(entry => Row { weight: entry.weight, place: (List<()>(), entry.path) })
  claim never panics
  claim if succeeds {
    result.is_right_for(rows, result.spots.map(spot => (List<()>(), spot.place)))
  }

  hotspots.find(entries, entry => entry.weight, entry => entry.path, 2, 3)
}

fn main() { _ = report_on([]) }
END

stet prove --thorough
