#!/bin/sh
# A state that can't be a key doesn't compile. This runs in the package's folder.
set -eu

mkdir -p tmp
program=tmp/refused_state.stet
trap 'rm -f "$program"' EXIT
failures=0

# Reads a program, which has to be refused because the named type can't be a key.
refuses() {
  cat > "$program"
  if said=$(stet check "$program" 2>&1) \
      || ! echo "$said" | grep -q "error: unmet-trait: \`check.* \`$1\` can't be one"; then
    printf '%s\n' "This isn't refused for its \`$1\`:" "$(cat "$program")" "$said"
    failures=$((failures + 1))
  fi
}

# The claim is false after two steps, but true if jobs 1 and 2 are in their declared order.
refuses Jobs <<'END'
import invariants { Fields, Statement, Step, System, check }

data Jobs { waiting: Set<Int>, first_done: Int = 0 }

fn declare(edit jobs: Jobs, edit fields: Fields) {
  fields.one_of(edit jobs.waiting, [Set(), Set.of([1]), Set.of([2]), Set.of([1, 2])])
  fields.number(edit jobs.first_done, 0, 2)
}

fn steps(jobs: Jobs) -> List<Step<Jobs>> {
  match jobs.waiting.keys() {
    [] => [Step { action: "both arrive", after: Jobs { ..jobs, waiting: Set.of([2, 1]) } }]
    [first, second] if jobs.first_done == 0 =>
      [Step { action: "finish", after: Jobs { waiting: Set.of([second]), first_done: first } }]
    else => []
  }
}

fn is_safe(jobs: Jobs) -> Bool { jobs.first_done != 2 }

fn main() {
  system = System<Jobs> { fields: declare, initial: [Jobs { waiting: Set() }], step: steps }
  safety = Statement<Jobs> { name: "2 is never first", holds: is_safe }
  Console.print("{check(system, safety, [], budget: 1_000)}")
}
END

[ "$failures" -eq 0 ]
