# invariants
The Invariant Strength Workbench, a Stet package. You describe a small system, a safety claim and some candidate invariants. It examines the system's steps within a budget, and keeps dropping the statements that a step breaks. You get the survivors, the subset that proves the claim, which statements support which, and a before-and-after example wherever a stronger statement is needed.

## Using it
Add it to your project with `stet add PATH/TO/THIS/FOLDER me/invariants`.

```stet
import me/invariants { Fields, Statement, Step, System, check }

data Counter { n: Int }

// Declare every field, with all the values that it can have.
fn declare(edit counter: Counter, edit fields: Fields) { fields.number(edit counter.n, 0, 9) }

fn steps(counter: Counter) -> List<Step<Counter>> {
  [Step { action: "add two", after: Counter { n: (counter.n + 2) % 10 } }]
}

fn is_not(counter: Counter, n: Int) -> Bool { counter.n != n }
fn is_even(counter: Counter) -> Bool { counter.n % 2 == 0 }

fn main() {
  system = System<Counter> { fields: declare, initial: [Counter { n: 0 }], step: steps }
  safety = Statement<Counter> { name: "never 5", holds: is_not(_, 5) }
  even = Statement<Counter> { name: "even", holds: is_even }

  Console.print("{check(system, safety, [], budget: 1_000)}\n")

  report = check(system, safety, [even], budget: 1_000)
  if report.verdict is :proved(found) {
    Console.print("Proved by {found.statements.join(" and ")}")
  }
}
```
```text
Not proved: a stronger statement is needed.
Examined 10 of 10 states and 10 steps.

Dropped:
  never 5 (round 1)
    from an unreachable state:
      Counter { n: 3 }  before
      Counter { n: 5 }  after add two

Proved by never 5 and even
```
demo/main.stet does the same for Peterson's lock.

## Describing a system
- **A state** is any type of your own. States that are `==` are taken to be the same state.
- **`fields`** makes one call for each field: `flag(edit x)`, `number(edit x, low, high)` or `one_of(edit x, values)`. Their combinations are the *domain*. One field's values can't depend on another's, and a field that you leave out has to stay constant.
- **`step`** lists all that can happen next, which may be nothing. It and the statements are asked about every state in the domain, even an absurd one, and about no other.
- **The budget** counts the states and the steps that are examined. A proof takes one for each state of the domain and one for each step from it. Reachable states go first, so a budget that's too small for a proof can still refute a claim.

`check` fails with a `Problem` if there's no initial state, one is outside the domain, two statements share a name, or the fields are empty, vary or have more combinations than an Int can count.

## Reading a report
| `verdict` | Meaning |
|-|-|
| `:proved(found)` | The claim is true in every reachable state. `found.statements` prove it, and none of them can be left out. |
| `:refuted(path)` | The claim is false. This is a shortest path from an initial state to its failure. |
| `:too_weak(example)` | This step breaks the claim, from an unreachable state that every survivor allows. Add a statement that rules that state out. |
| `:leaves_domain(counterexample)` | This step leaves the domain. Widen a field, mend the step, or rule out its state if that's unreachable. |
| `:out_of_budget` | The claim hasn't failed yet, and nothing is proved. |

`survivors` is `:invariants(…)`, each with its `supports`, or `:unconfirmed(…)` if the budget ran out or a step leaves the domain. `dropped` has a counterexample for each of the other statements. Look at the earliest round first, since later ones may only have failed for lack of it. engine/report.stet describes every field.

On one core, a million states with 5.4 million steps and two statements take about half a second. 118,000 states with 238 statements take about three seconds.

## What's proved, and what's tested
The package notes what each step does to the statements, and then works from those notes. These are proved of the parts that do that work, for calls that return:
- The survivors survive every noted step together, and include every subset of the candidates that does. That set is unique, so no order can change it.
- A statement is only removed for a noted step that breaks it, from a state where all the survivors are true.
- Leaving repeated and harmless steps out of the notes never changes which sets survive.
- The statements chosen as a proof include the claim and survive every noted step, and no smaller part of them does both while keeping the system in its domain.
- Given a set that survives, the supports chosen from it for one of its members are enough, and each has a noted step that only it rules out.
- The notes only count as complete once every state number in the domain has been examined, and the verdict is only `:proved` in a report that says it's complete.
- The reported count of states and steps never exceeds the budget, and equals it if the check stopped early.

The last two are proved for the state types in this project, which are Int and two records.

The rest is only tested: numbering the states, counting each step and noting its effect, dropping what's false at the start, finding paths, passing one part's results to the next, and turning the results into a report with names and examples. So the whole of "a proved claim holds on every run" is tested and not proved, and so is the whole report's independence of candidate order. The tests compare every part of the report with a brute-force model, on thousands of six-state systems with varied budgets and orders.
