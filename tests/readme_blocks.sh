# Pulls out README.md's examples for the scripts in test/, which read this in the package's folder.
# An example is a `stet` block, and what it prints is the `text` block with the same number.

readme=$PWD/README.md

# Prints each example's number.
readme_examples() {
  seq "$(grep -c '^```stet$' "$readme")"
}

# Prints one of the blocks, given its language and its number.
readme_block() {
  awk -v fence="\`\`\`$1" -v wanted="$2" '
    /^```/ { is_inside = $0 == fence && ++count == wanted; next }
    is_inside
  ' "$readme"
}
