#!/bin/sh
# Like test/must_not_panic.sh, but with all four calls, several types of step, functions that can
# fail, and numbers from outside. Run it from the project's top.
set -eu
package=$PWD
program=$(mktemp -d)
trap 'rm -rf "$program"' EXIT
cd "$program"
stet new . tool empty > /dev/null
stet add "$package" local/hotspots > /dev/null

cat > src/main.stet <<'END'
must not panic

import local/hotspots

type Kind = noise | litter
data Complaints { address: Text, kind: List<Kind>, ports: List<u16>, count: Int, usual: Text }
data Unreadable { text: Text }

fn steps_of(row: Complaints) -> List<Text> { row.address.split('/').map(step => copy step) }

fn usual(row: Complaints) -> Int { row.usual.to_int() else fail Unreadable { text: row.usual } }

fn number(at: Int, otherwise: Int) -> Int { Env.args().get(at)?.to_int() else otherwise }

fn main() {
  rows = Env.args().map(arg => Complaints {
    address: "North/{arg}",
    kind: [:noise],
    ports: [443],
    count: arg.to_int() else 0,
    usual: "1",
  })

  (threshold, lines, rise, share) = (number(0, 1), number(1, Int.max_value()), number(2, 0), number(3, 0))
  a = hotspots.find(rows, row => row.count, steps_of, threshold, lines, share)
  b = hotspots.find_crossed(rows, row => row.count, steps_of, row => row.kind, threshold, lines, share)
  c = hotspots.find_against(rows, row => row.count, usual, row => row.ports, threshold, lines, rise, share)
  d = hotspots.find_crossed_against(
    rows, row => row.count, usual, row => row.address.char_list(), row => row.kind, threshold, lines, rise, share,
  )
  Console.print("{[a.spots.size, b.spots.size, c.spots.size, d.spots.size]}")
}
END

stet release
test "$(out/main 20)" = "[1, 1, 0, 0]"
