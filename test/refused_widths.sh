#!/bin/sh
# A width outside 1 to 4 is refused. This runs in the package's folder.
set -eu

mkdir -p tmp
program=tmp/refused_width.stet
trap 'rm -f "$program"' EXIT

# Writes a program that asks for suggestions at the width that this expression gives.
write_program() {
  cat > "$program" <<END
import invariants { Fields, Statement, Step, System, suggest }

fn declare(edit n: Int, edit fields: Fields) { fields.number(edit n, 0, 9) }
fn steps(_n: Int) -> List<Step<Int>> { [] }
fn is_zero(n: Int) -> Bool { n == 0 }

fn main() {
  system = System<Int> { fields: declare, initial: [0], step: steps }
  _ = suggest(system, Statement<Int> { name: "zero", holds: is_zero }, [], [], $1, 1_000)
}
END
}

# Takes a message and a command, which has to fail with that message.
refuses() {
  message=$1
  shift
  if said=$("$@" 2>&1) || ! echo "$said" | grep -qF "$message"; then
    printf '%s\n' "This isn't refused for its width: $*" "$(cat "$program")" "$said"
    exit 1
  fi
}

for width in 0 5; do
  write_program "$width"
  refuses 'clause of `Width`' stet check "$program"
done

# A width that's only known at run time is tested then.
write_program 'Env.args().size'
stet run "$program" -- 1
stet run "$program" -- 1 2 3 4
refuses 'not a valid Width' stet run "$program"
refuses 'not a valid Width' stet run "$program" -- 1 2 3 4 5
