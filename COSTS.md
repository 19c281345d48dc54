# Time and memory
`check` asks each statement about each state and step. It then cuts a proof down until nothing can be left out, which usually takes less time than the asking. That can take several times more if thousands of statements each hold up the same long chain of others.

`suggest` takes two checks, one pass that asks every fact about every state and step, and a search. It also cuts its proof down, and its last check asks every suggestion, so with thousands of those that takes most of the time. Unlike `check`, it keeps a record of each different way in which the states answer your facts and candidates, and of the steps between those, so its memory grows with the domain.

With n facts, there are about (2n)^w / w! guesses of width w, so 23 facts give 1,058 guesses up to width 2 and 156,906 up to width 4. At worst, the search takes time in proportion to the guesses times the states and steps, where a candidate counts as one more guess. It usually takes far less, since it stops at the least width that gives a proof, and only widens a guess that a state breaks.

These were measured on one core. A width is the greatest that the search had to try.

| Call | System | Time | Memory |
|-|-|-|-|
| `check` | A million states, 5.4 million steps and 2 statements | 0.5 s | |
| `check` | 118,000 states and 238 statements | 1 s | |
| `check` | 360,000 states and 1,199 statements, whether the proof needs one or all | 5 s | |
| `check` | One `one_of` with 90,000 values | 15 s | |
| `check` | A run of a million steps, along which 100 candidates fail | | 2.5 GB |
| `suggest` | Two-phase commit: 49,152 states, 23 facts, width 3 | 0.3 s | 20 MB |
| `suggest` | The same with a fourth worker: 786,432 states, 29 facts | 6 s | 200 MB |
| `suggest` | A sum that needs 3,000 suggestions: 64,000 states, 120 facts, width 3 | 7 s | |
| `suggest` | A watch with a wrong candidate: 45,000 states, 300 facts, width 2 | 0.5 s | |
| `suggest` | 2,000 states and 40 random facts that give no proof, width 4 | 0.2 s | |
| `suggest` | The same with 70 facts | 1.6 s | 20 MB |
| `suggest` | The same with 130 facts | 20 s | |
