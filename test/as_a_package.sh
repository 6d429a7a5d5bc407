#!/bin/sh
# Adds the package to a new program, as a user would. The other tests import it from inside its own
# folder, where some imports work that a user's build would refuse.
set -eu
package=$(pwd)
folder=$(mktemp -d)
trap 'rm -rf "$folder"' EXIT
stet new "$folder/game" tool empty
cd "$folder/game"
stet add "$package" games/truffles
cat > src/main.stet <<'END'
import games/truffles { Board, Scent, Tracker }

fn main() {
  var tracker = Tracker.new(Board.parse(". 1 3 . .\n. . . . .", 3, Scent.square(1)))
  Console.print("{truffles.solve(tracker.board).layouts}")
  if tracker.advance(0) is :unfinished(known) { Console.print("{known.work}") }
  Console.print("{tracker.refresh().certain_finds()}")
  tracker.set_total(4)
  Console.print("{tracker.refresh().safe_cells()}")
}
END
stet run src/main.stet > printed
printf '2\n0\n[(3, 0), (3, 1)]\n[(0, 0), (0, 1)]\n' | diff - printed

# Each example in README.md has to print the text that follows it.
block() {
  awk -v fence="\`\`\`$1" -v wanted="$2" '
    $0 == "```" { inside = 0 }
    inside { print }
    $0 == fence { inside = ++seen == wanted }
  ' "$package/README.md"
}

for example in $(seq "$(grep -c '^```stet$' "$package/README.md")"); do
  block stet "$example" > src/main.stet
  stet run src/main.stet > printed
  block text "$example" | diff - printed
done
