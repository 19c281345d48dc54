# Reviews

## 2027-01-09, of commit 230a2a4
I found no wrong answer, and one bug in how long `suggest` takes.

### What I tried
All of it was from a separate program that added the package with `stet add`.
- 300,000 random systems of 12 states, against a model of my own. They had skipped states, steps out of the domain, repeated initial states and values listed twice in `one_of`. I compared proofs, rounds, shortest paths, what's called unreachable, lookalikes, exact and short budgets, and the order of candidates and facts. Each suggestion matched its name, was no wider than needed, and couldn't be left out or lose a fact. Nothing was asked about a skipped state.
- States that are optionals, Texts, tuples, variants, Lists and bytes, ranges at both ends of Int, a budget of 0, and no facts.
- Times and memory, with up to a million states, 4,000 candidates or 2,000 facts, changing one argument at a time.

### Bug: one wrong candidate takes `suggest` from 0.1 seconds to over two minutes
**Input.** A watch has `min` and `sec`, each from 0 to n − 1, and a flag `due`. It starts at 0:0 with `due` set. If `due` is set, its one step clears that and adds one to `sec`, carrying into `min` and wrapping round. The claim is that `min` and `sec` are never both n − 1. The facts are "min is k" and "sec is k" for each k. The width is 2, and the budget is 100,000. Ask with no candidates, and then with the one candidate "`due` is set", which the first step breaks.

**What it did,** in a program from `stet build`:

| n | States | Facts | No candidate | One candidate |
|-|-|-|-|-|
| 60 | 7,200 | 120 | 0.005 s | 1.2 s |
| 100 | 20,000 | 200 | 0.03 s | 21 s |
| 150 | 45,000 | 300 | 0.1 s | 155 s |

**What's right, and why.** Seconds at most. Both calls stick at the same step, and wrong candidates are what the package is for. README.md also says that at worst the search takes time in proportion to the guesses times the states. From n = 60 to 150 that product grows 39 times, and the time grows 129 times.

It happens with no candidates too, at width 1, where there is a proof. Take `x` from 0 to n and a flag `go`, starting at 0 with `go` set. If `go` is set and x < n − 2, a step adds one to x and clears `go`. From x = n − 1, a step sets x to n. The claim is that x isn't n, and the facts are "go", "x is k" for each k, and one that's always true. For n = 500, 1,000 and 2,000, `suggest` takes 0.05, 0.36 and 3.7 s, where the bound allows four times as long for each doubling. `check` takes 0.3 s on the last, when it's handed every guess.

### For the owner to decide
These are named in README.md or NOTES.md, or follow from them, so I don't count them as bugs.
1. **A correct `makes_sense` can lose a proof.** README.md's counter proves "below 10" with no test. Skip only 3, which never comes up, and it says "Not proved: a step leaves the declared domain", for the step from 1 to 3. Both are in range and neither is reachable. The report doesn't say that 3 was skipped, and nor does "the initial state at index 0 is outside the declared domain" if 0 is skipped. Should a report say so? This is NOTES.md's open question.
2. **Supports leave out steps that leave the domain.** Take n from 0 to 9, starting at 0, with 7 skipped, and just the steps 1 to 2 and 3 to 7. With the claim "never 2" and the candidates "below 5" and "never 3", the report lists "below 5" as an invariant that needs nothing. It is an invariant, but only "never 3" rules out the step to 7. A proof would show that under "Staying in the domain needs". Here the claim is too weak, so it's shown nowhere, and without "never 3" nothing would be confirmed. Should every report with invariants list what keeps the system in its domain?
3. **Paths can take gigabytes, whatever the budget.** Each dropped candidate gets its own whole path. A counter that runs from 0 to 999,999, with 100 candidates "below k" spread evenly over that range, is proved safe in 7 s and 2.5 GB. README.md only warns of the memory that `suggest` takes.
