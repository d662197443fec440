# Reviews

## 2027-01-07, an independent review
I read the spec, the code and the claims, and called the package from a new project. I tried README.md's example, odd and repeated names, 2,000 shuffled jobs cut from ten full stations (the bound was always 10, and the line 11 at most), 100,000 ties and steps of no time, 2,000 steps that all clash or all depend on each other, a million steps (13 seconds), and some 90 mixes of shape and cycle time, with and without smoothing. I also ran the drawn tests for two minutes. No line broke a rule of the spec.

### Bugs
Both are fixed, the first in the code and the second in NOTES.md.

1. **Smoothing takes minutes when a long chain of short steps has to spread out among long ones.** With a cycle time of 10, give 10,000 independent steps of time 6, and a chain of 90,000 steps of time 1. That should take seconds: README.md gives 0.3 to 4 for 100,000 steps, and filling this line takes 1.6. `balance` took 335 seconds, and 11.5 for a fifth as many steps.
2. **NOTES.md promises a shift that isn't made.** With a cycle time of 4, give `work` (4), `a` (0) and `b` (0, apart from `a`). By NOTES.md, `work` goes to the second station, since that swaps the loads, goes down the line and leaves `a` behind. It stays at the first. The line is as good either way.

### For the owner to decide
- **A step that takes no time can stop smoothing.** With a cycle time of 10, a chain of times 5, 5 and 1 gets loads of 5 and 6. Put a checkpoint of time 0 before the last step, and it gets 10 and 1. NOTES.md says that such steps never move, but a caller who marks milestones gets a slower line with no warning.
- **Smoothing doesn't trade steps.** Independent steps of 5, 5, 3 and 3, with a cycle time of 10, get loads of 10 and 6, where a trade would give 8 and 8.
- **The lower bound ignores pairs that are kept apart.** For 2,000 steps of time 1 that all clash, with a cycle time of 10, it's 200, and every line needs 2,000.
- **A caller can change a `Line`,** and its figures don't follow. If they remove the pace setter's station, `pace()` can panic. Read-only fields would stop that, but callers then couldn't build a `Line` of their own.

## 2027-01-07, a second review, after checkpoints, crews and keeping my order
I read the code and the claims, and called the package from a new project. I ran 5,000 drawn jobs, with ties, checkpoints, huge times and shuffled lists, by cycle time and by crew, with and without keeping my order. I compared them with my own versions of filling and listing, and the 2,585 of up to 8 steps with a search of every line for the crew. I also tried 20 steps cut from full stations, every cycle time against crews of 2 to 10 on 600 jobs of 21 to 30 steps, and 100,000 steps at one station. Last, I timed 4,000 drawn mixes of chains, milestones and pairs kept apart, and scaled up the slowest. No line broke a rule, and keeping my order changed only the listing.

### Bugs
All three have since been fixed. In each, smoothing takes minutes, though the line that it returns keeps the rules. It should take seconds: README.md gives 0.2 to 4 for 100,000 steps, with or without checkpoints, and 20 for the slowest mix. With `should_smooth: false`, each of these jobs took under half a second. Steps are listed in the order given, and numbered from 0.

1. **A sign-off that's kept apart from the later work.** Give 15,000 prep steps of time 1, with no links. Then give one checkpoint, after them all. Then give 45,000 cooking steps, where number i takes 51 + i % 40, comes after prep step i / 3, and is kept apart from the checkpoint. A crew of 24,000 took **256 seconds**. With 10,000 and 30,000 steps, a crew of 16,000 took 123 seconds, and so did `balance` with a cycle time of 139. With nothing kept apart, that crew took 0.3 seconds, and got the same pace and number of stations.
2. **Two chains, with each step of one kept apart from the step before it.** There are no checkpoints. Give two chains of 50,000 steps, where number i of each takes i + 1. In the first chain, keep each step apart from the one before it. With a cycle time of 30,000,000, `balance` took **133 seconds**, and 18 with chains of 15,000.
3. **A row of sign-offs that each need their own station.** Give 2,000 steps of time 10, with no links, and then a milestone of time 0, after them all. Then give 2,000 checkpoints, each after the milestone. Each but the first is also after the one before it, and kept apart from it. With a cycle time of 100, `balance` took **339 seconds** for these 4,001 steps, and moved none. With 1,000 of each it took 40 seconds, or 36 for a crew of 1,099. With 100,000 steps and just 100 such checkpoints, it took 68.

### For the owner to decide
All of these follow NOTES.md. In the first two, add 17 checkpoints with no links, to make 21 steps.

- **Above 20 steps, a crew can be refused though `balance` has a line for it.** Give a 1; b 6, apart from a; c 1, apart from a; d 4, apart from c. A crew of 2 gets `no_line_found(3)`, but a cycle time of 7 gets two stations. That was so for 3 of the 314 refusals on my drawn jobs.
- **Above 20 steps, hunting for a cycle time can still beat asking by crew.** Give the chain a 1, b 3, c 5, and then d 6 with no links. A crew of 2 gets a pace of 9, but a cycle time of 10 gets two stations and a pace of 8. On my drawn jobs, some cycle time beat 7% of the crews' lines, which were up to 6% slower. With pairs kept apart, it beat 22%, which were up to 23% slower. README.md said that `balance` "can't show up" such a line, which holds only for the two cycle times that it names.
- **A card can depart from my order with no warning.** With the option, plate (after fry), wipe, fry is listed as wipe, fry, plate. This is the open question in NOTES.md.

## 2027-01-07, a third review, where the second didn't look
I read the code and the claims, and called the package from a new project. The second review's slow jobs all had a few pairs kept apart for each step, so I timed jobs with none, and jobs with a great many. For the first kind, I drew 6,000 mixes of chains, trees, grids and milestones, with times up to 10^13, searched near the slowest for worse ones, and scaled those up to 100,000 steps. I also changed one thing at a time in 3,000 drawn jobs. Repeating a link, adding one that's implied or naming a pair from both sides never moved a step. A finer unit of time or a larger crew had a surprising effect only on a crew's line above 20 steps, so I tried those on 400,000 more jobs. README.md's examples print what it says, the demo runs, odd names and extreme Ints did no harm, and 60 crews' jobs of 20 steps with huge times took under 2 seconds each. I timed up to four runs at once, on four cores. I didn't retry the second review's three bugs, and the code hasn't changed since.

### Bugs
There was one more, which has since been fixed. Steps are listed in the order given.

1. **Smoothing takes minutes on a few thousand steps when one group is kept apart from another,** as raw meat is from salad. There are no checkpoints. It should take seconds: the ticket for crews asks that of 10,000 steps, and README.md gives under 30 for them, and "up to about 4 with a million links".
   - Give a chain of 3,000 steps of time 1. Then give 1,000 steps of time 60, with no dependencies, and keep each of the last 700 apart from every step of the chain. With a cycle time of 100, `balance` took **180 seconds** for these 4,000 steps. It took 0.2 with `should_smooth: false`, and 0.2 with nothing kept apart.
   - Give a chain of 8,700 steps of time 1. Then give 1,300 steps of time 6, and keep the last 300 apart from the chain in the same way. A crew of 2,100 took **123 seconds** for these 10,000 steps, and 0.3 with nothing kept apart.
   - Under a million pairs are enough to pass 30 seconds. With a chain of 8,900, and 1,088 steps of time 6 whose last 100 are kept apart from it, a crew of 1,900 took 43.

### For the owner to decide
The first two follow NOTES.md, which lets a larger job fall short of the best. In each, add checkpoints with no links, to make 21 steps.

- **One more person can make the line slower.** Give a 5; b 3, after a; c 15, after a and apart from b; d 1, after b and apart from it; e 18, apart from b; f 5, after b; g 20. A crew of 3 gets a pace of 23. A crew of 4 gets a pace of 28, also on three stations, and is told that one person is spare. Four could keep a pace of 20. It's rare: 12 times in 400,000 jobs, each with crews of 2 to 9.
- **The unit of time can change a crew's line, and by a lot.** Give a 9; b 7, after a; c 2, apart from b; d 5, after a and apart from c. In minutes, a crew of 2 gets a pace of 12, which is the best. In seconds, with each time 60 times as large, it gets 1,260, which is 21 minutes, though a cycle time of 720 gets two stations. That's 75% slower, where README.md's table has 19.9% at worst. On drawn jobs of 21 to 60 steps, a finer unit changed about 4% of the crews' paces.
- **With nothing kept apart, 100,000 steps can take longer than README.md's 20 seconds.** I found none that took a minute, and the slowest took 36 seconds. Two simple ones, with steps numbered from 0:
  - Step i takes i + 1, and each but the first is after step (i - 1) / 2. With a cycle time of 100,000, that took 22 seconds, and 0.1 without smoothing, for the same pace.
  - Give 33,333 steps of time 50,000, a milestone after them all, and 33,333 checkpoints after the milestone. Then give a separate chain of 33,333 steps, where number i takes 500,001 + i. With a cycle time of 1,000,000, that took 21 seconds, and 0.1 with the milestone as the only checkpoint.
