#!/bin/sh
# A program that adds the package and has a claim of its own can be proved and released. This runs
# in the package's folder.
set -eu

package=$PWD
scratch=$(mktemp -d)
trap 'rm -rf "$scratch"' EXIT

# Prints a command's output only if it fails.
quietly() {
  said=$("$@" 2>&1) || { printf '%s\n' "This failed for $name: $*" "$said"; exit 1; }
}

name="an empty program"
quietly stet new "$scratch/importer" tool empty
cd "$scratch/importer"
quietly stet add "$package" me/invariants

# Reads a program, and gives it a claim that has nothing to do with the package.
write_with_claim() {
  sed 's|^fn main() {$|&\n  Console.print("{twice(3)}")|' > src/main.stet
  cat >> src/main.stet <<END

fn twice(n: Int) -> Int {
  require 0 <= n <= 99
  claim result >= n

  2 * n
}
END
}

readme_example() {
  awk -v wanted="$1" '
    /^```/ { is_inside = $0 == "```stet" && ++count == wanted; next }
    is_inside
  ' "$package/README.md"
}

for example in $(seq "$(grep -c '^```stet$' "$package/README.md")"); do
  name="README.md's example $example"
  readme_example "$example" | write_with_claim
  quietly stet prove
  quietly stet release
  quietly test "$(out/main | head -n 1)" = 6
done
