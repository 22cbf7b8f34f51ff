#!/bin/sh
# Releases a program that says `must not panic`, and calls the package.
set -eu
package=$PWD
program=$(mktemp -d)
trap 'rm -rf "$program"' EXIT
cd "$program"
stet new . tool empty > /dev/null
stet add "$package" local/hotspots > /dev/null

cat > src/main.stet <<'END'
must not panic

import local/hotspots

data Complaints { address: List<Text>, count: Int }

fn main() {
  rows = [Complaints { address: ["North", "Ashby"], count: 42 }]
  report = hotspots.find(rows, row => row.count, row => row.address, threshold: 20)
  Console.print("{report.remainder}")
}
END

stet release
test "$(out/main)" = 0
