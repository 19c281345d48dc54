#!/bin/sh
# A state that can't be a key doesn't compile. This runs in the package's folder.
set -eu

mkdir -p tmp
program=tmp/refused_state.stet
trap 'rm -f "$program"' EXIT
failures=0

# Reads a program, which has to be refused because the named type can't be a key.
refuses() {
  cat > "$program"
  if said=$(stet check "$program" 2>&1) \
      || ! echo "$said" | grep -qF "\`check\` needs a key, and \`$1\` can't be one"; then
    printf '%s\n' "This isn't refused for its \`$1\`:" "$(cat "$program")" "$said"
    failures=$((failures + 1))
  fi
}

# The claim is false after two steps, but true if jobs 1 and 2 are in their declared order.
refuses Jobs <<'END'
import invariants { Fields, Statement, Step, System, check }

data Jobs { waiting: Set<Int>, first_done: Int = 0 }

fn declare(edit jobs: Jobs, edit fields: Fields) {
  fields.one_of(edit jobs.waiting, [Set(), Set.of([1]), Set.of([2]), Set.of([1, 2])])
  fields.number(edit jobs.first_done, 0, 2)
}

fn steps(jobs: Jobs) -> List<Step<Jobs>> {
  match jobs.waiting.keys() {
    [] => [Step { action: "both arrive", after: Jobs { ..jobs, waiting: Set.of([2, 1]) } }]
    [first, second] if jobs.first_done == 0 =>
      [Step { action: "finish", after: Jobs { waiting: Set.of([second]), first_done: first } }]
    else => []
  }
}

fn is_safe(jobs: Jobs) -> Bool { jobs.first_done != 2 }

fn main() {
  system = System<Jobs> { fields: declare, initial: [Jobs { waiting: Set() }], step: steps }
  safety = Statement<Jobs> { name: "2 is never first", holds: is_safe }
  Console.print("{check(system, safety, [], budget: 1_000)}")
}
END

refuses Gauge <<'END'
import invariants { Fields, Report, Statement, Step, System, check }

data Gauge { is_on: Bool = false, level: F64 = 0.0 }

fn declare(edit gauge: Gauge, edit fields: Fields) {
  fields.flag(edit gauge.is_on)
  fields.one_of(edit gauge.level, [0.0, 1.0])
}

fn steps(_gauge: Gauge) -> List<Step<Gauge>> { [] }

fn try_it(safety: Statement<Gauge>) -> Report<Gauge> {
  check(System<Gauge> { fields: declare, initial: [Gauge {}], step: steps }, safety, [], 1_000)
}
END

# Prints a program that checks a system of the given type.
checking() {
  cat <<END
import invariants { Report, Statement, System, check }

pub data Shelf { stock: Map<Text, Int> }

pub type Cached { value: Int, hits: Int }

Cached is Equal {
  fn equals(self, other: Self) -> Bool { @value == other.value }
}

pub data Holder<Part> { part: Part }
pub type Tree<Part> = leaf(Part) | branch(List<Tree<Part>>)

pub fn try_it(system: System<$1>, safety: Statement<$1>) -> Report<$1> {
  check(system, safety, [], 1_000)
}
END
}

refuses_type() {
  refuses "$1" <<END
$(checking "$1")
END
}

# Prints a state's type for each way in which it can hold the given part.
holders() {
  printf '%s\n' "$1" "Holder<$1>" "List<Holder<$1>>" "Holder<$1?>" "Holder<(Bool, $1)>" \
    "Holder<[$1; 2]>" "Holder<Box<$1>>" "Holder<Frozen<$1>>" "Tree<$1>"
}

# The types have spaces and brackets in them, so they're only split at the ends of lines.
set -f
IFS='
'

# Two values of each of these can be equal, and still be told apart.
for part in 'Set<Int>' 'Map<Text, Int>' F64 F32 Cached; do
  for state in $(holders "$part"); do refuses_type "$state"; done
done

refuses_type 'Holder<List<Shelf>>'

# The same programs compile if the part can be a key.
for state in $(holders 'List<Text>'); do
  checking "$state" > "$program"
  if ! said=$(stet check "$program" 2>&1); then
    printf '%s\n' "\`$state\` is refused:" "$said"
    failures=$((failures + 1))
  fi
done

[ "$failures" -eq 0 ]
