# Notes

## Open questions
None.

## Rules that must always hold
1. If I'm told that my claim is proved, no run of my system ever breaks it, whatever type my state has.
2. I'm never told that something is proved while a state or a step of my domain is unchecked, and the check never goes over my budget.
3. The survivors are the largest set of my statements that holds at the start and survives every step, so none is dropped without need.
4. The order in which I list my candidates or my facts changes nothing.
5. A state is only called reachable, as a lookalike is, if I'm given a path to it that I can replay from an initial state, whatever type my state has.
6. Every before-and-after example is a real step of my system, and breaks the statement that it's shown for.
7. Whenever invariants are listed, the report shows which of them keep the system in its domain. Those are enough, and none of them can be left out. The same goes for the statements that are listed as a proof, or as another's supports.
8. If I'm given suggestions, the ordinary check proves my claim with them and my candidates, and no run breaks any of them.
9. If the budget covers my domain, and some set of guesses proves my claim with my candidates, I get a proof.
10. My step, statements and facts are never asked about a skipped state.
11. Adding the package doesn't stop my program from being proved and released, apart from the two exceptions in README.md.

## Other rules
- The safety claim counts as a candidate. So it can be assumed before a step, can support the others, and is listed among the survivors or the dropped.
- If the claim fails and a step also leaves the domain, the verdict is about the claim. The exception is when a run really leaves the domain and no path to the claim's failure was found, which gives `:leaves_domain`.
- Where several proofs, sets of supports, sets of suggestions or sticking steps would do, the choice goes by the names, by which statements depend on which, and by the order of the domain. A set that can't be shrunk may not be the smallest, and the sticking step may have no lookalike although another has.
- The budget doesn't cover asking about the initial states, asking whether a step ends in a state that makes sense, or taking a step again to show it in the report. So `makes_sense` may be asked about a state more than once.
- A skipped state is counted when its turn comes among the unreachable ones, even if a run has stepped into it.
- `suggest` goes over the domain up to three times. It only goes past the first time if that was complete, so it never asks about a state that `check` wouldn't.
- `one_of` only asks its values for `==`. A value that's listed twice only makes its states be counted and examined twice.
- Fields that depend on each other are refused once the check meets a state that shows it, which a small budget may not reach. They're let through where that does no harm, as when a range only shifts with an earlier field.
- Two facts with one name fail even if no suggestion is needed. If the system or the statements are wrong too, that's the failure that I get.
- A suggestion's name is taken if the claim, a candidate or another suggestion has it. A fact's name takes nothing.
