#!/bin/sh
# README.md's examples print what README.md says. This runs in the package's folder.
set -eu

mkdir -p tmp
trap 'rm -f tmp/readme.stet tmp/readme.txt' EXIT

# Prints one of README.md's blocks of code, given its language and which of those it is.
block() {
  awk -v fence="\`\`\`$1" -v wanted="$2" '
    /^```/ { is_inside = $0 == fence && ++count == wanted; next }
    is_inside
  ' README.md
}

for example in $(seq "$(grep -c '^```stet$' README.md)"); do
  block stet "$example" | sed 's|^import me/|import |' > tmp/readme.stet
  stet run tmp/readme.stet > tmp/readme.txt
  block text "$example" | diff - tmp/readme.txt
done
