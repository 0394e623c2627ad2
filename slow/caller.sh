#!/bin/sh
# Proves a separate program that calls the package under `must not panic` and `must terminate`.
#
# The package's own proofs don't show that this works, so run it after any change to the code. It
# takes up to two minutes, which is too long for test/. Two things have broken it before:
# - A `proved require` called a function that isn't a spec, even by way of one that is.
# - An index came straight from a `filter`, and not from a function that claims it's in range.
set -eu

package=$(cd "$(dirname "$0")/.." && pwd)
program=$(mktemp -d)
trap 'rm -rf "$program"' EXIT
cd "$program"

stet new . tool empty > /dev/null
stet add "$package" shapes/parallels > /dev/null
cat > src/main.stet <<'END'
must not panic
must terminate

import shapes/parallels { Corners, Path, offset, offset_region, point }

fn is_accepted(outlines: [Path], distance: F64, corners: Corners) -> Bool {
  for path in outlines {
    _ = offset(path, :left, distance, corners: corners) catch _ { return false }
  }

  _ = offset_region(outlines, :grow, distance, corners: corners) catch _ { return false }
  true
}

fn main() -> u8 {
  elbow = Path { start: point(0, 5), segments: [:line_to(point(10, 5)), :line_to(point(10, 15))] }
  outlines = [elbow]
  if is_accepted(outlines, 2, :round) and is_accepted(outlines, 2, :pointed) { 0 } else { 1 }
}
END

stet prove
