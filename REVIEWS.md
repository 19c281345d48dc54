# Reviews

## 2027-01-09, of commit 230a2a4
I found no wrong answer, and one bug in how long `suggest` takes.

### What I tried
All of it was from a separate program that added the package with `stet add`.
- 300,000 random systems of 12 states, against a model of my own. They had skipped states, steps out of the domain, repeated initial states and values listed twice in `one_of`. I compared proofs, rounds, shortest paths, what's called unreachable, lookalikes, exact and short budgets, and the order of candidates and facts. Each suggestion matched its name, was no wider than needed, and couldn't be left out or lose a fact. Nothing was asked about a skipped state.
- States that are optionals, Texts, tuples, variants, Lists and bytes, ranges at both ends of Int, a budget of 0, and no facts.
- Times and memory, with up to a million states, 4,000 candidates or 2,000 facts, changing one argument at a time.

### Bug: one wrong candidate takes `suggest` from 0.1 seconds to over two minutes
**Input.** A watch has `min` and `sec`, each from 0 to n − 1, and a flag `due`. It starts at 0:0 with `due` set. If `due` is set, its one step clears that and adds one to `sec`, carrying into `min` and wrapping round. The claim is that `min` and `sec` are never both n − 1. The facts are "min is k" and "sec is k" for each k. The width is 2, and the budget is 100,000. Ask with no candidates, and then with the one candidate "`due` is set", which the first step breaks.

**What it did,** in a program from `stet build`:

| n | States | Facts | No candidate | One candidate |
|-|-|-|-|-|
| 60 | 7,200 | 120 | 0.005 s | 1.2 s |
| 100 | 20,000 | 200 | 0.03 s | 21 s |
| 150 | 45,000 | 300 | 0.1 s | 155 s |

**What's right, and why.** Seconds at most. Both calls stick at the same step, and wrong candidates are what the package is for. README.md also says that at worst the search takes time in proportion to the guesses times the states. From n = 60 to 150 that product grows 39 times, and the time grows 129 times.

It happens with no candidates too, at width 1, where there is a proof. Take `x` from 0 to n and a flag `go`, starting at 0 with `go` set. If `go` is set and x < n − 2, a step adds one to x and clears `go`. From x = n − 1, a step sets x to n. The claim is that x isn't n, and the facts are "go", "x is k" for each k, and one that's always true. For n = 500, 1,000 and 2,000, `suggest` takes 0.05, 0.36 and 3.7 s, where the bound allows four times as long for each doubling. `check` takes 0.3 s on the last, when it's handed every guess.

### For the owner to decide
These are named in README.md or NOTES.md, or follow from them, so I don't count them as bugs.
1. **A correct `makes_sense` can lose a proof.** README.md's counter proves "below 10" with no test. Skip only 3, which never comes up, and it says "Not proved: a step leaves the declared domain", for the step from 1 to 3. Both are in range and neither is reachable. The report doesn't say that 3 was skipped, and nor does "the initial state at index 0 is outside the declared domain" if 0 is skipped. Should a report say so? This is NOTES.md's open question.
2. **Supports leave out steps that leave the domain.** Take n from 0 to 9, starting at 0, with 7 skipped, and just the steps 1 to 2 and 3 to 7. With the claim "never 2" and the candidates "below 5" and "never 3", the report lists "below 5" as an invariant that needs nothing. It is an invariant, but only "never 3" rules out the step to 7. A proof would show that under "Staying in the domain needs". Here the claim is too weak, so it's shown nowhere, and without "never 3" nothing would be confirmed. Should every report with invariants list what keeps the system in its domain?
3. **Paths can take gigabytes, whatever the budget.** Each dropped candidate gets its own whole path. A counter that runs from 0 to 999,999, with 100 candidates "below k" spread evenly over that range, is proved safe in 7 s and 2.5 GB. README.md only warns of the memory that `suggest` takes.

## 2027-01-09, second review, of commit a195d56
I found no wrong answer, and one more bug in speed, which is in the ordinary `check` too. The code hasn't changed since the review above, so its bug and questions are still open.

### What I tried
All of it was from a separate program that added the package with `stet add`.
- Larger random systems than above: 30,000 of 64 states, with up to 12 facts and 139 candidates, and half of them skipping states. About 12,500 needed a width of 3 or 4. Against a model of my own, I compared whether there's a proof, the least width, lookalikes, what's called unreachable, and that no suggestion can be left out or lose a fact. I also handed all or half of the suggestions back as candidates.
- Slips in `fields`: a field that's declared twice, left out, worked out from another or declared through a copy, no fields at all, and a variant's payload. Also 62 and 63 flags, and printing states that hold Lists, optionals and line breaks.
- Times for ticket locks, semaphores, transfers between accounts, proofs of thousands of statements, 500 steps from each state, and a million initial states.
- `stet release` and `stet prove deps` in the importing program, which both pass.

### Bug: `check` takes minutes if the proof needs many of the candidates
**Input.** Two counters, `x` and `y`, each go from 0 to n − 1 and start at 0. The one step adds one to both, wrapping round. For each k from 1 to n − 1, the candidates are "if x >= k, y >= k" and "if y >= k, x >= k". The budget is 10,000,000. Check the claim "x is never 0 while y is n − 1", and then the stronger claim "x equals y".

**What it did,** in a program from `stet build`:

| n | States | Candidates | "x equals y" | "x is never 0 while y is n − 1" |
|-|-|-|-|-|
| 150 | 22,500 | 298 | 0.04 s | 0.3 s |
| 300 | 90,000 | 598 | 0.4 s | 6.8 s |
| 600 | 360,000 | 1,198 | 9 s | 340 s, and 476 s in a second run |

**What's right, and why.** Seconds. Both checks examine the same states and steps, prove the claim, keep every candidate, and list about two supports for each. The slow one's proof just has every candidate in it. README.md gives about five seconds for 90,000 states with 600 statements. Twice that n is eight times the asking, but takes 50 to 70 times as long. The budget doesn't hold it back, since the last row only uses 720,000.

`suggest` is slow on a large proof too, with few facts and no candidates. Take `a`, `b` and `total`, each from 0 to n − 1 and starting at 0. A step adds one to `total` and to either `a` or `b`, wrapping round. The claim is that `total` is never 1 while `a` and `b` are 0. The facts are "a is k", "b is k" and "total is k" for each k, and the width is 3. For n = 20, 30 and 40, it takes 0.5, 19 and 169 s. The last has 64,000 states and 120 facts, and gets 2,985 suggestions. `check` confirms all of those, with their supports, in 8 s if the claim is that `total` is (a + b) % n.

### For the owner to decide
These are named in README.md or NOTES.md, or follow from them, so I don't count them as bugs.
1. **A state with a `where` rule panics, even if `makes_sense` skips what breaks the rule.** Take `data Span { low: Int = 0, high: Int = 0 } where low <= high`, with both fields from 0 to 3, and that same rule as the test. The program stops in `fields` with "not a valid Span", since each combination is built before it's tested. README.md allows any record that can be a key. Should it warn of this one?
2. **A step that shortens a declared list ends the check, and isn't shown.** Take two slots that are declared one by one, a flag `broken` that starts clear, and the claim "not broken". The only step drops a slot if `broken` is set, which the claim rules out. The check fails with "the fields don't declare the same values in every state", or panics if `fields` indexes the slots. Neither names the state or the action. Should it count as a step that leaves the domain?
3. **Nothing limits the search for suggestions.** README.md's counter, widened to 2,000 states, with the claim "never 1" and 130 random facts, takes 97 s and 1.5 GB to stick at width 4, on a budget of 4,000. With 70 facts it takes 5 s. That's close to the growth that README.md gives, but a caller can only cap it by the width. Should the budget, or another limit, cover the guesses?

## Since those reviews
Both bugs are fixed, and the owner has settled the six questions. A report now says when a step enters a skipped state, and always lists what keeps its invariants in the domain. The other four are in README.md, under Limits.
