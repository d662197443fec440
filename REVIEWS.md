# Reviews

## 2027-01-07, an independent review
I read the spec, the code and the claims, and called the package from a new project. I tried README.md's example, odd and repeated names, 2,000 shuffled jobs cut from ten full stations (the bound was always 10, and the line 11 at most), 100,000 ties and steps of no time, 2,000 steps that all clash or all depend on each other, a million steps (13 seconds), and some 90 mixes of shape and cycle time, with and without smoothing. I also ran the drawn tests for two minutes. No line broke a rule of the spec.

### Bugs
Both are fixed, the first in the code and the second in NOTES.md.

1. **Smoothing takes minutes when a long chain of short steps has to spread out among long ones.** With a cycle time of 10, give 10,000 independent steps of time 6, and a chain of 90,000 steps of time 1. That should take seconds: README.md gives 0.3 to 4 for 100,000 steps, and filling this line takes 1.6. `balance` took 335 seconds, and 11.5 for a fifth as many steps.
2. **NOTES.md promises a shift that isn't made.** With a cycle time of 4, give `work` (4), `a` (0) and `b` (0, apart from `a`). By NOTES.md, `work` goes to the second station, since that swaps the loads, goes down the line and leaves `a` behind. It stays at the first. The line is as good either way.

### For the owner to decide
- **A step that takes no time can stop smoothing.** With a cycle time of 10, a chain of times 5, 5 and 1 gets loads of 5 and 6. Put a checkpoint of time 0 before the last step, and it gets 10 and 1. NOTES.md says that such steps never move, but a caller who marks milestones gets a slower line with no warning.
- **Smoothing doesn't trade steps.** Independent steps of 5, 5, 3 and 3, with a cycle time of 10, get loads of 10 and 6, where a trade would give 8 and 8.
- **The lower bound ignores pairs that are kept apart.** For 2,000 steps of time 1 that all clash, with a cycle time of 10, it's 200, and every line needs 2,000.
- **A caller can change a `Line`,** and its figures don't follow. If they remove the pace setter's station, `pace()` can panic. Read-only fields would stop that, but callers then couldn't build a `Line` of their own.
