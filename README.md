# stations
A Stet package that divides dependent steps among a line of stations, so that no station takes longer than the cycle time. It fills one station after another with the ready steps that have the most work depending on them (the ranked positional weight method), and then shifts steps to smooth the loads. That's a heuristic, so it also gives a lower bound: if the line has that many stations, none has fewer. You can also give it a crew in place of a cycle time, and it finds a fast line for them.

## Using it
Add it to your project with `stet add PATH/TO/THIS/FOLDER kitchen/stations`.

```stet
import kitchen/stations { Step }

fn main() {
  steps = [
    Step { name: "chop", time: 4 },
    Step { name: "fry", time: 5, after: ["chop"] },
    Step { name: "whip cream", time: 1, apart_from: ["fry"] },
    Step { name: "plate", time: 2, after: ["fry", "whip cream"] },
  ]

  line = stations.balance(steps, cycle_time: 10)
  for station in line.stations {
    names = station.steps.map(step => step.name).join(", ")
    Console.print("{names}: {station.idle_time} idle")
  }

  Console.print("pace {line.pace()}, and at least {line.lower_bound} stations are needed")
}
```
```
chop, fry: 1 idle
whip cream, plate: 7 idle
pace 9, and at least 2 stations are needed
```

Times are whole numbers in any one unit, and may be 0. `after` names the steps that have to come first, and `apart_from` those that can't share the station (one of a pair is enough). List the steps in any order: it only breaks ties, in favor of the earlier step, unless you [ask to keep it](#keeping-your-order). Pass `should_smooth: false` to get the line as it was first filled.

A step of time 0, such as a sign-off or a milestone, is a checkpoint. When smoothing shifts a step, it takes along the checkpoints that are in its way. [NOTES.md](NOTES.md) has the rule.

| A `Line` has | Which is |
|-|-|
| `stations` | The stations in order, each with its `steps` in an order to do them in, its `load` and its `idle_time` |
| `idle_time` | The idle time of all stations in one cycle, as an i128 |
| `pace_setter` | The index of the slowest station, or of the first if several tie. With no steps there are no stations, and it's none |
| `pace()` | That station's load, which is the shortest cycle time that this line could keep |
| `lower_bound` | A number of stations that no line can do without. It goes by the times alone, so there may be no line with as few |

`balance` fails with a `Problem`, which prints as a message, if the cycle time isn't positive, a step's time is negative or longer than the cycle, two steps share a name, a name is unknown, a step is kept apart from itself, or steps depend on each other in a circle. Names have to match exactly.

[demo/main.stet](demo/main.stet) draws a sandwich counter before and after smoothing, and then for a crew of five. Build it with `stet build demo/main.stet -o tmp/demo`, and run `tmp/demo`.

### How long it takes
There's no limit on the number of steps, but the time to rank them grows with its square, and smoothing has no time limit. These were measured on a machine where one job's time can vary twofold:

| Job | Seconds |
|-|-|
| 100,000 steps, with or without checkpoints, in [test/large.stet](test/large.stet), which peaked at about 75 MB | 0.2 to 2.5 |
| A group, a sign-off, a row of sign-offs or neighbors kept apart, with up to 100,000 steps or 2.6 million pairs, in [test/kept_apart.stet](test/kept_apart.stet), which peaked at about 250 MB | Up to 2 |
| 240 jobs of those four kinds, drawn as in [test/kept_apart_drawn.stet](test/kept_apart_drawn.stet) | Under 3 for nine in ten, and 12 at worst |
| 400 drawn mixes of chains, trees, milestones and pairs kept apart, with 100,000 steps | 2.6 on average. All but one took about 20 or less |

These shapes are known to be slower:
- **Many chains of short steps that have to spread out among linked long ones.** The slowest of those 400 mixes took 75 to 85 seconds. It had 75,000 short steps in 54 chains, and a tree of 25,000 long ones that were kept apart from a milestone. The next slowest, at 13 to 20 seconds, had several chains or trees along a chain of neighbors kept apart.
- **Thousands of checkpoints that each of thousands of steps would take along.** The time grows with the two numbers multiplied. 33,333 steps before a milestone, with 33,333 checkpoints after it and a separate chain of long steps, took 21 to 36 seconds. 15,000 steps before 1,000 sign-offs, each kept apart from its own share of 45,000 later steps, took 12.
- **A tree of ever longer steps.** 100,000 of them, with the longest as the cycle time, took about 10 seconds.

## Asking by crew
If you know how many people you have, give that as the most stations that the line may have. With the steps above:

```stet
staffed = stations.balance_for_crew(steps, crew: 4)
for station in staffed.line.stations {
  names = station.steps.map(step => step.name).join(", ")
  Console.print("{names}: {station.idle_time} idle")
}

Console.print("pace {staffed.line.pace()}, floor {staffed.floor}, {staffed.spare_crew} spare")
```
```
chop: 1 idle
fry: 0 idle
whip cream, plate: 2 idle
pace 5, floor 5, 1 spare
```

| A `CrewLine` has | Which is |
|-|-|
| `line` | A smoothed `Line` whose cycle time is its own pace, so its idle times and `lower_bound` go by that. If no step takes time, the pace is 0 |
| `spare_crew` | How many of the stations allowed aren't used |
| `floor` | A pace that no line for this crew can beat. It's at least the longest step, and at least the total time over the crew, rounded up |

**A job of up to 20 steps**, counting checkpoints, gets the fastest pace possible, and the fewest stations that can keep it. Its floor is its pace. The search goes through every set of steps, so each step doubles its time: 150 drawn jobs of 20 steps took 1 second on average and 3 at worst, in about 42 MB.

**A job of 21 to 100 steps, whose times total at most 100,000,** gets the fastest of all the smoothed lines that `balance` gives, at any cycle time, and that fit the crew. Of those with that pace, it has the fewest stations. So one more person never makes it slower. That usually takes under a second, and up to 5 in [test/every_cycle_time.stet](test/every_cycle_time.stet). It's slowest when the times are very varied and dozens of checkpoints are linked and kept apart: the worst of 500 drawn jobs took 15 to 19 seconds, and the next took 9. A name that's repeated in `after` or `apart_from` costs as much as another link.

**Beyond either limit, another person or another unit of time can make the line slower.** Such a job gets a line that `balance` can't improve on at just two cycle times. One less than the line's pace is refused or needs more stations than the crew, and the pace itself needs no fewer stations. Some other cycle time may still give the crew a faster line. 10,000 steps usually took under a second, and up to about 2 with a million links.

**Above 20 steps, the line may fall short of the best,** since no cycle time need give that one. Here is by how much, as measured by [slow/nearness.stet](slow/nearness.stet) on drawn jobs with up to two links for each step:

| Steps | Crew | Jobs | Got the best pace | Slower on average | At worst |
|-|-|-|-|-|-|
| 21 | 3 to 7 | 200 | 7 | 2.5% | 9.1% |
| 21, with 10 pairs kept apart | 3 to 7 | 200 | 9 | 3.6% | 15.2% |
| 30 | 10 | 100 | 0 | 3.9% | 13.0% |
| 100 | 10 | 100 | 0 | 0.3% | 0.6% |
| 1,000 | 100 | 100 | 0 | 0.1% | 0.2% |
| 10,000 | 10 | 100 | 100 | 0% | 0% |
| 10,000 | 2,500 | 100 | 0 | 0.3% | 0.3% |

A job of 21 is one of 20, whose best line is known, and a checkpoint. The larger ones were cut from lines whose stations were all full.

`balance_for_crew` fails with a `Problem` for the same faults in the steps, except that no step is too long. It can also fail with a `CrewProblem`, which prints as a message too. The last two cases only arise if the input has no other fault:

| Case | When |
|-|-|
| `crew_not_positive` | The crew is less than 1 |
| `total_time_too_long` | The steps' total time is more than the largest Int |
| `no_line_exists(smallest)` | There are up to 20 steps, and those that are kept apart need more stations. It gives the smallest crew that has a line |
| `no_line_found(larger)` | There are more steps, and `balance` wouldn't fit the crew even with the largest cycle time. There may still be a line. It gives the number of stations that `balance` would need, which is a crew that gets a line |

## Keeping your order
A station lists its steps in an order of its own. To have it follow your list, pass `should_keep_order: true` to `balance`, with or without smoothing, or to `balance_for_crew`.

```stet
steps = [
  Step { name: "wipe", time: 1 },
  Step { name: "mix", time: 3 },
  Step { name: "pour", time: 2 },
]

line = stations.balance(steps, cycle_time: 6, should_keep_order: true)
Console.print(line.stations[0].steps.map(step => step.name).join(", "))
```
```
wipe, mix, pour
```

Without the option, that's `mix, pour, wipe`. Only the listing changes: each step is at the same station, and the figures and refusals are the same. 100,000 steps took from 0.1 to 1.2 seconds in [test/own_order.stet](test/own_order.stet), even at one station.

**A step is still never listed ahead of one that it depends on.** If your list has it that way and the two share a station, the step waits: the station always lists next the first of its steps in your list that isn't waiting for another. So plate (after fry), wipe, fry is listed as wipe, fry, plate. Every other station follows your list exactly.

## What's proved
The claims are in [stations.stet](stations.stet), and the terms that they use are at the ends of job.stet, line.stet, bound.stet and crew.stet. They hold for every input.

Of every call of `balance`:
- It's refused if the input has one of the faults under [Using it](#using-it), and otherwise it returns a line.
- A refusal is true: the steps that it names have that fault. For a circle, they're all different, each comes after the next, and the last comes after the first.
- It ends, and doesn't panic, so no sum overflows and no index is out of range. How long it takes is only tested.

Of every line, taking a crew's line to have its pace as its cycle time:
- Each step is at exactly one station, once, and nothing else is. No station is empty.
- Everything that a step depends on is at an earlier station, or earlier at its own.
- No station's steps take longer than the cycle time, and none holds two steps that are to be kept apart.
- The loads, the idle times, the pace and the pace setter are those of the stations' steps.
- No way of grouping the steps within the cycle time has fewer stations than the lower bound, and that bound is exactly the one that [NOTES.md](NOTES.md) gives.

Of the number of stations that `balance` uses:
- Before smoothing, no station could take a step from further down the line. Each such step wouldn't be ready, wouldn't fit or would clash.
- If there are steps and none are kept apart, there are fewer stations than twice the lower bound.

Of smoothing, in `balance`:
- It keeps the number of stations, and the pace is no slower.
- Afterward, no shift would help: no step could move to another station, alone or with checkpoints, and bring the two loads closer together. A move doesn't count if it would put a step ahead of one that it depends on, put two steps together that are to be kept apart, or leave a station empty.
- Unless you keep your order, steps that share a station are in the order that they had along the unsmoothed line.
- A checkpoint that depends on nothing, and that nothing depends on, stays at its station.

Of every call of `balance_for_crew`:
- The line has no more stations than the crew, and the spare crew is the rest. No shift would help, in the sense above.
- No line for that crew is faster than the floor. The floor is no more than the pace, and at least the longest step and the total time over the crew.
- Up to 20 steps, the floor is the pace, and no line with fewer stations can keep that pace.
- Input with a fault is refused, and every refusal is true.
- With no fault and up to 20 steps, it's refused only if the crew has no line. That's `no_line_exists`, which gives the smallest crew that has one.
- With no fault and more steps, it's refused only if `balance`, given the largest cycle time, needs more stations than the crew. That's `no_line_found`, and a shorter cycle time may still fit the crew.
- The larger crew that either refusal gives gets a line.
- It ends, and doesn't panic.

Of keeping your order, by cycle time or by crew:
- Each step is at the station that it would be at without the option. The loads, the idle times, the pace setter, the lower bound, the floor and the spare crew are the same.
- Input is refused just when it would be without the option, and with the same refusal.
- A station always lists next the first of its steps in your list that isn't waiting for another. So a station whose steps can be done in your order lists them in just that order.

### Where the proofs stop
- They take Stet's own library as given, and don't cover running out of memory, time or stack. Only the search tree and the search of a small job's sets recurse, and both halve a list at each level.
- Except for a crew's line of up to 20 steps, they don't say that a line has the fewest stations or the best pace, and it may not. Trading two steps, or moving several that take time together, may still even it out. Above 20 steps, it's only tested that the crew is put to good use: one station that did all the work could meet the claims.
- They're about a `Line` as it's returned. You may build or change one, but then its figures don't follow, and `pace()` can panic.
- If the input has several faults, they don't say which is reported.

## What's only tested
- That the weights are right, and that the heaviest step that can go in is the one chosen, or the first listed of those that tie. Both are compared with a plain version in [model.tests](model.tests), on drawn input.
- Which shifts smoothing makes on the way, and that each takes along just the checkpoints in its way. Each one is compared with a plain version of the rule in NOTES.md, on drawn input.
- That a job with no checkpoints gets the line that it got before checkpoints could move, on 300 drawn jobs.
- That a job of up to 100 steps gets the line that it got before smoothing kept track of clashes, on 4,000 drawn jobs.
- That leveling gets the loads close to even, and only moves a checkpoint to make way. That's how smoothing moves many steps at once, on a large line where single shifts would take too long. The proofs above hold with it too.
- That a crew's job of 21 to 100 steps, whose times total at most 100,000, gets the best line that any cycle time gives, and that one more person never makes it slower. That's compared with `balance` at every cycle time, on drawn input.
- That `balance` can't improve on a crew's line of more than 20 steps, given its pace or one less as the cycle time. That's compared with the plain version on drawn input, and with `balance` itself at 10,000 steps.
- That a crew's line takes under 30 seconds at 20 steps and at 10,000, with huge times and crews, by [test/crew.stet](test/crew.stet), and at 100 steps by [test/every_cycle_time.stet](test/every_cycle_time.stet).
- That the large jobs with steps kept apart in [test/kept_apart.stet](test/kept_apart.stet) and [test/kept_apart_drawn.stet](test/kept_apart_drawn.stet) take under 20 seconds each.
- That keeping your order takes under 30 seconds at 100,000 steps, by [test/own_order.stet](test/own_order.stet).
- The wording of the refusals' messages.
- That 100,000 steps can be balanced, or refused for a circle through them all, by [test/large.stet](test/large.stet). Its shapes include chains with checkpoints, and a milestone between two halves of the job. Each line has to take under a minute.
- That smoothing takes at most 50 times as long as filling, on the drawn mixes of short and long steps in [test/mixed.stet](test/mixed.stet), with and without checkpoints.
