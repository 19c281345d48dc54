#!/bin/sh
# A program that adds the package and has a claim of its own can be proved and released. This runs
# in the package's folder.
#
# No proof that's left to such a program may take a long search, for the reason in AGENTS.md.
set -eu
. ./tests/readme_blocks.sh

package=$PWD
scratch=$(mktemp -d)
trap 'rm -rf "$scratch"' EXIT

# Prints a command's output only if it fails.
quietly() {
  said=$("$@" 2>&1) || { printf '%s\n' "This failed for $name: $*" "$said"; exit 1; }
}

name="an empty program"
quietly stet new "$scratch/importer" tool empty
cd "$scratch/importer"
quietly stet add "$package" me/invariants

# Reads a program, and gives it a claim that has nothing to do with the package.
write_with_claim() {
  sed 's|^fn main() {$|&\n  Console.print("{twice(3)}")|' > src/main.stet
  cat >> src/main.stet <<END

fn twice(n: Int) -> Int {
  require 0 <= n <= 99
  claim result >= n

  2 * n
}
END
}

# The cache is left out, since it may hold a longer proof of the same thing from another program.
proves() {
  rm -rf proofs
  quietly stet prove --fresh
  if [ -d proofs/found ]; then
    printf '%s\n' "To prove $name takes a long search, for:" "$(ls proofs/found)"
    exit 1
  fi
}

name="the demo"
sed 's|^import invariants|import me/invariants|' "$package/demo/main.stet" | write_with_claim
proves

# Its state owns memory, its functions recurse and use floats, and its claim is around a call.
name="an awkward program"
write_with_claim <<'END'
import me/invariants { Fields, Statement, Step, System, suggest }

data Job { name: Text = "a", queue: List<Int> = [0, 0], slot: Int? = none }

fn fibonacci(n: Int) -> Int { if n < 2 { n } else { fibonacci(n - 1) + fibonacci(n - 2) } }

fn declare(edit job: Job, edit fields: Fields) {
  fields.one_of(edit job.name, ["a", "b"])
  for edit item in job.queue { fields.number(edit item, 0, fibonacci(3)) }
  fields.one_of(edit job.slot, [none, 1])
}

fn steps(job: Job) -> List<Step<Job>> {
  [Step { action: "{F64(job.queue[0]).sqrt()}", after: Job { ..job, queue: job.queue.sorted() } }]
}

fn is_small(job: Job) -> Bool { fibonacci(job.queue[0]) < 2 }

fn steps_taken(budget: Size) -> Int {
  claim if succeeds { result <= budget }

  system = System<Job> { fields: declare, initial: [Job {}], step: steps, makes_sense: is_small }
  small = Statement<Job> { name: "small", holds: is_small }
  steps_examined = suggest(system, small, [], [small], 2, budget).report.coverage.steps
  if steps_examined > budget { panic("it went over the budget") }
  steps_examined
}

fn main() {
  Console.print("{steps_taken(1_000)}")
}
END
proves

for example in $(readme_examples); do
  name="README.md's example $example"
  readme_block stet "$example" | write_with_claim
  proves
  quietly stet release
  quietly test "$(out/main | head -n 1)" = 6
done
