#!/bin/sh
# README.md's examples print what README.md says. This runs in the package's folder.
set -eu
. ./tests/readme_blocks.sh

mkdir -p tmp
trap 'rm -f tmp/readme.stet tmp/readme.txt' EXIT

for example in $(readme_examples); do
  readme_block stet "$example" | sed 's|^import me/|import |' > tmp/readme.stet
  stet run tmp/readme.stet > tmp/readme.txt
  readme_block text "$example" | diff - tmp/readme.txt
done
