# Notes

## Open questions
None.

## Rules that must always hold
1. If I'm told that my claim is proved, no run of my system ever breaks it, whatever type my state has.
2. I'm never told that something is proved while a state or a step of my domain is unchecked, and the check never goes over my budget.
3. The survivors are the largest set of my statements that holds at the start and survives every step, so none is dropped without need.
4. The order in which I list my candidates or my facts changes nothing.
5. A state is only called reachable if I'm given a path to it that I can replay from an initial state, whatever type my state has.
6. Every before-and-after example is a real step of my system, and breaks the statement that it's shown for.
7. The statements listed as a proof, as another's support or as keeping the system in its domain are enough, and none of them can be left out.
8. If I'm given suggestions, the ordinary check proves my claim with them and my candidates, and no run breaks any of them.
9. If the budget covers my domain, and some set of guesses proves my claim with my candidates, I get a proof.
10. A lookalike always comes with a path that I can replay.
11. My step, statements and facts are never asked about a skipped state.
12. With no test of whether a state makes sense, or one that every state passes, every answer is as it would be if states couldn't be skipped.
13. Adding the package doesn't stop my program from being proved and released, apart from the two exceptions in README.md.
14. Whenever invariants are listed, the report shows which of them keep the system in its domain.

## Other rules
- The package finds each path, and supplies it in the report.
- A step out of the domain, from a state that the survivors allow, blocks a proof, and the report shows that step.
- The safety claim counts as a candidate. So it can be assumed before a step, can support the others, and is listed among the survivors or the dropped.
- `one_of` only asks for `==`, and searches its list at every step, so a field with n values takes time in proportion to n².
- Where several proofs or sets of supports would do, the choice goes by the statements' names and by which of them depend on which. It's one that can't be shrunk, which may not be the one with the fewest statements.
- The budget doesn't cover asking the statements about the initial states, or taking a step again to show it in the report.
- A step that leaves the domain drops no statement, since none is asked about the state that it ends in.
- If the claim fails and a step also leaves the domain, the verdict is about the claim, and the step is in the report's `escape`. The exception is when a run really leaves the domain and no path to the claim's failure was found, which gives `:leaves_domain`.
- A value that's listed twice in `one_of` only makes its states be counted and examined twice.
- Fields that depend on each other are refused once the check meets a state that shows it, which a small budget may not reach. They're let through where that does no harm, as when a range only shifts with an earlier field.
- `suggest` goes over the domain up to three times, and the budget counts each state and step once. It only goes past the first time if that was complete, so it never asks about a state that `check` wouldn't.
- If a run is found to fail before the budget runs out, `suggest` says that a run fails.
- A width outside 1 to 4 is refused by its type, as a negative budget is, and isn't a `Problem`.
- Two facts with one name fail even if no suggestion is needed. If the system or the statements are wrong too, that's the failure that I get.
- A suggestion's name is taken if the claim, a candidate or another suggestion has it. A fact's name takes nothing.
- Where several sets of suggestions or several sticking steps would do, the choice goes by the names and the order of the domain. The set is one that can't be shrunk, which may not be the smallest, and the step may have no lookalike although another has.
- A step into a skipped state blocks a proof even from an unreachable state, unless the survivors rule that state out. A suggestion can do that, and a sticking step can end in a skipped state.
- A sticking step has the same heading wherever it ends. `enters_skipped_state` is only about the report's `escape`.
- A skipped state is counted when its turn comes among the unreachable ones, even if a run has stepped into it.
- The test of whether a state makes sense may be asked about a state more than once. Asking it about an initial state, or about where a step ends, takes nothing more from the budget.
