# invariants
The Invariant Strength Workbench is a Stet package that helps you prove that a small system, such as a lock or a protocol, never gets into a bad state.

You describe the system's states and steps, and make a *claim* about them. The claim is proved if it's true at the start and *survives* every step, which means that no step leads from a state where it's true to one where it's false.

A true claim can fail that test. Take a counter from 0 to 9 that starts at 0, adds two and wraps round. It never reaches 5. But "never 5" is also true of 3, and the step from 3 breaks it. No run gets to 3, but the claim doesn't say so. Add the statement "even", which rules 3 out, and the two survive together. Statements that do so are *invariants*.

You give the package your claim and some *candidates* for invariants, and it keeps dropping those that a step breaks. It tells you which ones prove the claim, or shows a step for which you need a stronger one. It can also suggest what's missing.

## Your first check
Make a project, and add this package to it.

```sh
stet new counter tool empty
cd counter
stet add PATH/TO/THIS/FOLDER me/invariants
```

Put this program in src/main.stet. It checks the counter twice, first with the claim alone and then with one candidate.

```stet
import me/invariants { Fields, Statement, Step, System, check }

data Counter { n: Int }

// Declare every field, with all the values that it can have.
fn declare(edit counter: Counter, edit fields: Fields) { fields.number(edit counter.n, 0, 9) }

fn steps(counter: Counter) -> List<Step<Counter>> {
  [Step { action: "add two", after: Counter { n: (counter.n + 2) % 10 } }]
}

fn is_not(counter: Counter, n: Int) -> Bool { counter.n != n }
fn is_even(counter: Counter) -> Bool { counter.n % 2 == 0 }

fn main() {
  system = System<Counter> { fields: declare, initial: [Counter { n: 0 }], step: steps }
  safety = Statement<Counter> { name: "never 5", holds: is_not(_, 5) }
  even = Statement<Counter> { name: "even", holds: is_even }

  Console.print("{check(system, safety, [], budget: 1_000)}\n")

  report = check(system, safety, [even], budget: 1_000)
  if report.verdict is :proved(found) {
    Console.print("Proved by {found.statements.join(" and ")}")
  }
}
```

Run it with `stet run`.

```text
Not proved: a stronger statement is needed.
Examined 10 of 10 states and 10 steps.

Dropped:
  never 5 (round 1)
    from an unreachable state:
      Counter { n: 3 }  before
      Counter { n: 5 }  after add two

Proved by never 5 and even
```

The first report shows the step that broke the claim. It starts in an unreachable state, so the remedy is a statement that rules that state out, as "even" does in the second check. demo/main.stet does the same for Peterson's lock.

## Describing a system
- **A state** can be of any type that can be a key, such as a record or a variant of whole numbers, Bools, Texts, Lists, arrays, tuples and optionals. If it holds a Set, a Map, a Deque, a float or a record with its own `equals`, at any depth, your program doesn't compile. Instead, use a flag for each possible member of a set, a sorted List, or a plain List where order matters.
- **`fields`** makes one call for each field: `flag(edit x)`, `number(edit x, low, high)` or `one_of(edit x, values)`. The combinations of those values are the *domain*, apart from any that you skip. One field's values shouldn't depend on another's, and a field that you leave out has to stay constant. `fields` is also run on the state where each step ends, even outside the domain.
- **`step`** lists all that can happen next, which may be nothing. It and the statements are asked about every state in the domain, even an absurd one, and about no other.
- **The budget** limits how many states and steps are examined. A proof takes one for each combination of the fields' values, and one for each step from a state of the domain. Reachable states go first, so a budget that's too small for a proof can still refute a claim.

`check` fails with a `Problem` if there's no initial state, one is outside the domain, two statements share a name, or the fields are empty, vary or have more combinations than an Int can count.

## Reading a report
You can print a report, or have your program read it. Its `verdict` says what's known about the claim.

| `verdict` | Meaning |
|-|-|
| `:proved(found)` | The claim is true in every reachable state. `found.statements` prove it, and none of them can be left out. |
| `:refuted(path)` | The claim is false. This is a shortest path from an initial state to its failure. |
| `:too_weak(example)` | This step breaks the claim, from an unreachable state that every survivor allows. Add a statement that rules that state out. |
| `:leaves_domain(counterexample)` | This step leaves the domain. Mend the step, or rule out its state if that's unreachable. Or else widen a field, or mend `makes_sense` if the step enters a skipped state. |
| `:out_of_budget` | The claim hasn't failed yet, and nothing is proved. |

- **`survivors`** are the statements that weren't dropped. They're `:unconfirmed(…)` if the budget ran out or a step leaves the domain. Otherwise they're `:invariants(…)`, and each lists its `supports`, which are the others that it needs.
- **`domain_supports`** are the invariants that keep every step inside the domain, each with a step out of it that only that one rules out. All the invariants rely on them, as well as on their own supports. They're printed under `Staying in the domain needs:`.
- **`dropped`** has a counterexample for each of the other statements. Look at the earliest round first, since a later statement may only have failed for lack of an earlier one.
- **`escape`** is a step that leaves the domain, from a state that the survivors allow, if one was found. It blocks a proof, and is there even if the verdict is about the claim. `enters_skipped_state` says whether it ends in a skipped state.
- **`coverage`** counts the states and steps that were examined.

A counterexample, such as an `escape`, is `:reachable(path)` or `:unreachable(example)`. It's `:unknown(example)` if no path was found but some runs leave the domain.

## Skipping states that make no sense
If some combinations of your fields are nonsense, give the system a `makes_sense` test. It's only asked about combinations of your fields' values, and a state that fails it is *skipped*.

```stet
import me/invariants { Fields, Statement, Step, System, check }

fn declare(edit n: Int, edit fields: Fields) { fields.number(edit n, 0, 9) }
fn steps(n: Int) -> List<Step<Int>> { [Step { action: "add two", after: (n + 2) % 10 }] }

fn is_not(n: Int, other: Int) -> Bool { n != other }
fn is_even(n: Int) -> Bool { n % 2 == 0 }

fn main() {
  system = System<Int> { fields: declare, initial: [0], step: steps, makes_sense: is_even }
  safety = Statement<Int> { name: "never 5", holds: is_not(_, 5) }
  Console.print("{check(system, safety, [], budget: 1_000)}")
}
```
```text
Proved: the claim is true in every reachable state.
Examined 10 of 10 states and 5 steps.
Skipped 5 of those states.

The proof:
  never 5
```
- Your `step`, statements and facts aren't asked about a skipped state, so they needn't cope with one, and no example starts from one. `fields` is still run on it.
- A skipped state takes one from the budget, and has no steps to pay for. `coverage.skipped` counts those so far, which are also in `coverage.states`. `coverage.domain_size` counts every combination.
- A skipped state is outside the domain, so a wrong test can't give you a wrong proof. A step into one leaves the domain, and blocks a proof unless the survivors rule out the state that it starts in. It's printed under `A step enters a skipped state:`. An initial state that's skipped fails with `:initial_outside_domain`.

## Asking for suggestions
`suggest` looks for the statements that your proof is missing. It takes all that `check` does, and also some *facts* and a *width*. A fact is a named test of a state, which needn't be an invariant. A *guess* joins different facts by "or", from one up to the width, each plain or negated, as in `not (P0 is inside) or (turn is 0)`. If any guesses complete your proof, you get some that do.

```stet
import me/invariants { Fact, Fields, Statement, Step, System, suggest }

fn declare(edit n: Int, edit fields: Fields) { fields.number(edit n, 0, 9) }
fn steps(n: Int) -> List<Step<Int>> { [Step { action: "add two", after: (n + 2) % 10 }] }

fn is_not(n: Int, other: Int) -> Bool { n != other }
fn is_big(n: Int) -> Bool { n > 2 }
fn is_odd(n: Int) -> Bool { n % 2 == 1 }

fn main() {
  system = System<Int> { fields: declare, initial: [0], step: steps }
  safety = Statement<Int> { name: "never 5", holds: is_not(_, 5) }
  big = Fact<Int> { name: "big", holds: is_big }
  odd = Fact<Int> { name: "odd", holds: is_odd }

  Console.print("{suggest(system, safety, [], [big], width: 2, budget: 1_000)}")
  Console.print("\n--- With one more fact ---\n")
  Console.print("{suggest(system, safety, [], [big, odd], width: 2, budget: 1_000)}")
}
```
```text
No suggestions: the search sticks at this step:
  3  before
  5  after add two
Its first state agrees on every fact with a lookalike, reachable in 2 steps:
  0  at the start
  2  after add two
  4  after add two
No guess can tell the two apart. Try a new fact that does.

Not proved: a stronger statement is needed.
Examined 10 of 10 states and 10 steps.

Dropped:
  never 5 (round 1)
    from an unreachable state:
      3  before
      5  after add two

--- With one more fact ---

Suggestions:
  not (odd)

Proved: the claim is true in every reachable state.
Examined 10 of 10 states and 10 steps.

The proof:
  never 5
    needs not (odd)
  not (odd)
```

An answer has an `outcome` and a `report`. The report is the one that `check` gives for your candidates plus `answer.suggestions()`, on the same budget. The budget counts each state and step once, so one that completes `check` completes `suggest`.

| `outcome` | Meaning |
|-|-|
| `:suggested(statements)` | These prove the claim with your candidates, and can be passed to `check`. They're sorted by name, and no wider than a proof needs. None can be left out or lose a fact. If a name was taken, `'` is added until it's free. |
| `:none_needed` | Your own statements prove the claim. |
| `:run_fails` | A run breaks the claim or leaves the domain, so nothing could help. The report has its path. |
| `:out_of_budget` | No run has failed yet, and nothing is proved. |
| `:stuck(found)` | No set of guesses gives a proof. `found.step` breaks the claim or leaves the domain, from a state that no surviving candidate or guess rules out. `found.lookalike` is a shortest path to a state that agrees with that one on every fact, if any is reachable. No guess can tell the two apart, so add a fact that does. If you have candidates, a greater width may still help, by rescuing one. With no lookalike, a greater width may be enough. |

Facts are only asked about states in the domain. Two with one name fail with `:duplicate_name`, but a fact may share a statement's name. A `Width` is from 1 to 4. Any other number doesn't compile, or panics if it's only known at run time, so use `Width.of(n)` on one that comes from outside.

## Limits
COSTS.md says how time and memory grow, and has measurements.
- **Paths can take gigabytes.** Every dropped statement has its own whole path, whatever the budget. If runs are very long, try fewer candidates at a time.
- **The budget doesn't limit the search for suggestions.** It only counts states and steps. To limit the search, give fewer facts or a smaller width.
- **A state type's own rule has to hold for every combination of your fields, even a skipped one.** A combination is built before `makes_sense` is asked about it, so one that breaks the type's `where` panics. Leave such a rule off the type, and put it in `makes_sense`.
- **A step mustn't change a declared list's length.** If `fields` declares a list's items one by one, such a step fails the check with `:varying_fields`, or panics if `fields` indexes past the end. That's so even if your statements rule the step out, and the step isn't shown. Use an array and a count, or declare a short list whole, as in `one_of(edit queue, [[], [0], [1], [0, 0], [0, 1], [1, 0], [1, 1]])`.
- **`one_of` searches its list at every step,** so a field with n values takes time in proportion to n². Keep the list short.

## Proving your own program
Your program can have claims of its own, even on a function that calls the package, and proving or releasing it only takes a few seconds more.

There are two exceptions:
- **A claim that's only true because of what `check` or `suggest` promises,** such as that a report's steps are within its budget. Stet then proves the package again for your state and your functions, which takes minutes and may stop at a claim inside the package. Instead, have your code test what it needs of the report, as in `if report.coverage.steps > budget { panic("over budget") }`, so that your claim follows from the test.
- **A program that says `must not panic` or `must terminate`** can't be released, since the package isn't proved to meet either line. `must only panic explicitly` works. If you need more than that, call the package from a test or from a separate program.

## What's proved, and what's tested
### In brief
It's proved that no run breaks a claim that a report calls proved, or a statement that it calls an invariant, that each path and example is real, and that the budget is kept. The proofs are for states that are Ints, and for a few types of record. It's only tested that a call returns, that a state which is called unreachable really is, and that the printed text is right. So is some of the code that joins the proved parts, and all that's said of time and memory.

### What's proved
`stet prove` proves the rules below for any system whose state is an Int, whatever its fields, steps and statements. Those about `check`, except the one about order, also cover the six types of record in demo/ and test/. Those about `suggest` cover the three that test/ asks it about. Other types of state run the same code, which isn't proved for them here.

**When `check` returns a report:**
- No run of your system breaks a claim that's `:proved`, or a survivor that's listed in `:invariants`. That holds whatever your `fields` and `makes_sense` say.
- Neither your `step` nor a statement is asked about a skipped state, and no before-and-after example starts in one.
- The verdict is only `:proved` in a complete report, which has taken every step from every state of the domain into account.
- The reported count of states and steps never exceeds the budget, and equals it if the check stopped early. While it examines them, it goes through your statements no more often than that count.
- The survivors include every set of statements that holds at the start and survives every step. After a complete check they're such a set themselves, and the claim is `:proved` if any set proves it.
- Two reports on the same candidates in different orders are identical.
- Every path can be replayed from an initial state, and every before-and-after example is a real step. Each ends in the failure that it's shown for: a statement that's false, or a state outside the domain.
- A proof's statements are enough, and no smaller part of them would do.
- A statement's supports rule out every step that breaks it. Each comes with such a step that the others don't rule out.
- Whenever invariants are listed, `domain_supports` rule out every step that leaves the domain. Each comes with such a step that the others don't rule out.

**When `suggest` returns an answer:**
- Its report is exactly what `check` gives for your candidates plus any suggestions, so all of the above holds of it.
- The search asks no step, statement or fact about a skipped state, and no sticking step starts in one.
- If the report is complete and shows no run that fails, you get a proof or a sticking step. You get a proof if any choice of your candidates and the guesses up to your width is one.
- A sticking step is a real step that breaks the claim or leaves the domain. It starts where the claim is true, and no surviving candidate or guess rules that state out.
- A lookalike's path can be replayed from an initial state, and ends in a state that agrees on every fact with the one where the sticking step starts.

Only one of any states that are `==` is examined, but equal keys are the same value, so your `step` and statements can't tell them apart.

### Where the proofs stop
- A step that leaves the domain, as one into a skipped state does, counts as breaking no statement. So a statement's supports needn't rule it out, and `:unconfirmed` survivors may be false where it ends. The statements that rule such steps out are in `domain_supports`.
- The proofs don't say that a call returns. That it doesn't panic or loop, and only fails with a `Problem` when it should, is only tested.
- "The domain" means the states that the package lists from your `fields`. That those are all the combinations of your fields' values that make sense is only tested.
- The rules that depend on the domain are proved of the engine behind `check` and `suggest`. That the engine is handed your fields and all your statements is only tested, and so is that `suggest` returns what it found.
- The rules about skipped states cover the three functions through which the engine calls your `makes_sense`, your `step`, and your statements and facts. That it uses your test's answer as given, and calls the others in no other way on a skipped state, is only tested.

### Checked on every call, and not proved in advance
- A step only counts as staying in the domain if your `fields` can rebuild the state where it ends. In each state that's examined, they have to declare the same number of states, and give that state the same values again.
- `suggest` only returns suggestions once `check` has proved the claim with them and listed each as an invariant, so no run breaks them. It would panic otherwise, and that it never does is only tested.
- The proofs about supports and about a proof's statements rely on Stet's library to find the highest number in a set. A wrong answer from that would panic.

### Also only tested
These are only tested:
- That a path is a shortest one. That a state which is called unreachable really is, and that no run breaks a statement whose counterexample is `:unreachable`.
- That `dropped` lists each of the other statements once, with the right round, and that its example starts in a state that the survivors allow.
- Which verdict an unproved claim gets, and when the survivors of one count as `:invariants`.
- That supports and `domain_supports` are survivors, that a proof's members only use each other, and which are chosen when several would do.
- Whether `enters_skipped_state` is right. That `makes_sense` is only asked about combinations of your fields' values, and that one which every state passes changes no answer.
- The separate counts of states, steps and skipped states, that your `step` and statements aren't called beyond the budget in any other way, and the printed report.
- That suggestions are guesses with the right names, are sorted, are no wider than they need be, and can't be left out or lose a fact. That there are none if your own statements are a proof.
- That a lookalike is found whenever there is one, by a shortest path, and that a run that fails is never given a sticking step instead.
- That the order of facts and candidates changes nothing in an answer, that `suggest` asks about no state outside the domain or beyond the budget, and the printed answer.

The tests compare whole reports on thousands of random systems with two slow models, which use none of the package's code. They compare answers of `suggest` with what `check` says when it's handed every guess.

## A map for programmers
Read AGENTS.md before you add a claim. NOTES.md has the rules that must always hold.

- invariants.stet has all that a user can name, and proved.stet has the proof about order.
- In engine/, findings.stet runs a check, and findings/ builds its report. They use survey.stet to examine the steps, elimination.stet to drop statements, and support.stet to find the proof.
- search.stet looks for suggestions, by way of sketch.stet, pool.stet and selection.stet. guesses.stet says what a guess is, and standing.stet keeps those that no state has broken.
- The claims' words are in runs.stet, promises.stet, meaning.stet and search_meaning.stet. The main claims are on `check`, `suggest`, `investigate`, `survey.run` and `search.search`.
- tests/ has the tests that use the package as a user would, with the slow models and the shared helpers. `stet test` runs them, and the .tests files in engine/ and demo/.
- test/ has whole programs and shell scripts, which only run with `stet test --scripts`. They time large systems, run this page's examples, try what mustn't compile, and prove programs that import the package.
