#!/bin/sh
# README.md's example prints what README.md says. This runs in the package's folder.
set -eu

mkdir -p tmp
trap 'rm -f tmp/readme.stet tmp/readme.txt' EXIT

# Prints README.md's block of code in the given language.
block() { sed -n "/^\`\`\`$1\$/,/^\`\`\`\$/p" README.md | sed '1d;$d'; }

block stet | sed 's|^import me/|import |' > tmp/readme.stet
stet run tmp/readme.stet > tmp/readme.txt
block text | diff - tmp/readme.txt
