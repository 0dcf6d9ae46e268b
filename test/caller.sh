#!/bin/sh
# A separate program that says `must not panic` has to be able to use both kinds of card. The
# package's own proofs can pass while that one's fail.
set -eu

package=$PWD
scratch=$(mktemp -d)
trap 'rm -rf "$scratch"' EXIT

cd "$scratch"
stet new booth tool empty
cd booth
stet add "$package" fair/petcard

cat > src/main.stet <<'END'
must not panic

import fair/petcard { Card, CheckedCard }

fn main() {
  var plain = Card.new(), checked = CheckedCard.new()
  for arg in Env.args() {
    mood = arg.size % 64
    _ = plain.holes_needed(mood)
    _ = plain.write(mood) catch _ {}
    _ = plain.write_or_replace(mood)
    _ = checked.holes_to_write(mood) catch _ {}
    _ = checked.holes_to_repair(mood) catch _ {}
    _ = checked.write(mood) catch _ {}
    _ = checked.repair(mood) catch _ {}
    _ = checked.write_or_replace(mood) catch _ {}
  }

  Console.print("{plain.wear().punched} {checked.wear().punched}")
}
END

stet prove
