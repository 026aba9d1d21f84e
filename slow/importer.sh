#!/bin/sh
# Adds the package to a new program, as a user would, and runs that and README.md's examples.
# `stet add` refuses a guard that only this project's own proofs cover, which no other check here
# would notice. With an empty cache it takes over a minute, so the gate doesn't run it. Run it from
# the project's top.
set -e
package=$(pwd)
folder=$(mktemp -d)
trap 'rm -rf "$folder"' EXIT

stet new "$folder/user" tool empty
cd "$folder/user"
stet add "$package" local/didyoumean
cat > src/main.stet <<'END'
import json { Json }
import local/didyoumean { Dictionary, Saved }

data Step { x: u8, y: u8 }
data Snapshot is Json { paths: Saved<Step> }

fn main() {
  var paths = Dictionary<Step>.new(max_distance: 1)
  paths.add([Step { x: 1, y: 2 }, Step { x: 3, y: 4 }], frequency: 1)
  for found in paths.lookup([Step { x: 3, y: 4 }], max_distance: 1) {
    Console.print("{found.id} {found.distance}")
  }

  paths.add([], frequency: 1)
  paths.set_frequency([], frequency: 7)
  paths.remove([Step { x: 1, y: 2 }, Step { x: 3, y: 4 }])
  Console.print("{paths.entries().size} {paths.entry(1)?.frequency else 0}")

  written = json.encode(Snapshot { paths: paths.save() })
  var restored = Dictionary<Step>.restore(json.decode<Snapshot>(written).paths)
  Console.print("{restored.entry(1)?.frequency else 0} {restored.add([Step { x: 5, y: 6 }], 1)}")
}
END
[ "$(stet run src/main.stet)" = "$(printf '0 1\n1 7\n7 2')" ]

# Prints the README's Nth block in this language.
block() {
  awk -v fence="\`\`\`$1" -v n="$2" \
    '/^```/ { is_inside = ($0 == fence && ++count == n); next } is_inside' "$package/README.md"
}

for n in $(seq "$(grep -c '^```stet' "$package/README.md")"); do
  block stet "$n" > src/main.stet
  stet run src/main.stet > "$folder/printed.txt"
  block text "$n" | diff - "$folder/printed.txt"
done
