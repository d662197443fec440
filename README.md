# stations
A Stet package that divides dependent steps among a line of stations, so that no station takes longer than the cycle time. It fills one station after another with the ready steps that have the most work depending on them (the ranked positional weight method), and then shifts steps to smooth the loads. That's a heuristic, so it also gives a lower bound: if the line has that many stations, none has fewer.

## Using it
Add it to your project with `stet add PATH/TO/THIS/FOLDER kitchen/stations`.

```stet
import kitchen/stations { Step }

fn main() {
  steps = [
    Step { name: "chop", time: 4 },
    Step { name: "fry", time: 5, after: ["chop"] },
    Step { name: "whip cream", time: 1, apart_from: ["fry"] },
    Step { name: "plate", time: 2, after: ["fry", "whip cream"] },
  ]

  line = stations.balance(steps, cycle_time: 10)
  for station in line.stations {
    names = station.steps.map(step => step.name).join(", ")
    Console.print("{names}: {station.idle_time} idle")
  }

  Console.print("pace {line.pace()}, and at least {line.lower_bound} stations are needed")
}
```
```
chop, fry: 1 idle
whip cream, plate: 7 idle
pace 9, and at least 2 stations are needed
```

Times are whole numbers in any one unit, and may be 0. `after` names the steps that have to come first, and `apart_from` those that can't share the station (one of a pair is enough). List the steps in any order: it only breaks ties, in favor of the earlier step. Pass `should_smooth: false` to get the line as it was first filled.

A step of time 0, such as a sign-off or a milestone, is a checkpoint. When smoothing shifts a step, it takes along the checkpoints that are in its way. [NOTES.md](NOTES.md) has the rule.

| A `Line` has | Which is |
|-|-|
| `stations` | The stations in order, each with its `steps` in an order to do them in, its `load` and its `idle_time` |
| `idle_time` | The idle time of all stations in one cycle, as an i128 |
| `pace_setter` | The index of the slowest station, or of the first if several tie. With no steps there are no stations, and it's none |
| `pace()` | That station's load, which is the shortest cycle time that this line could keep |
| `lower_bound` | A number of stations that no line can do without. It goes by the times alone, so there may be no line with as few |

`balance` fails with a `Problem`, which prints as a message, if the cycle time isn't positive, a step's time is negative or longer than the cycle, two steps share a name, a name is unknown, a step is kept apart from itself, or steps depend on each other in a circle. Names have to match exactly.

[demo/main.stet](demo/main.stet) draws a sandwich counter before and after smoothing. Build it with `stet build demo/main.stet -o tmp/demo`, and run `tmp/demo`.

There's no limit on the number of steps, but the time to rank them grows with its square. Balancing 100,000 steps, with or without checkpoints, took from 0.2 to 4 seconds in [test/large.stet](test/large.stet), which peaked at about 75 MB. It can take longer when linked short steps have to spread out among long ones: the slowest such mix that was tried took 20 seconds.

## What's proved
The claims are in [stations.stet](stations.stet), and the terms that they use are at the ends of job.stet, line.stet and bound.stet. They hold for every input.

Of every call of `balance`:
- It's refused if the input has one of the faults above, and otherwise it returns a line.
- A refusal is true: the steps that it names have that fault. For a circle, they're all different, each comes after the next, and the last comes after the first.
- It ends, and doesn't panic, so no sum overflows and no index is out of range. How long it takes is only tested.

Of every line:
- Each step is at exactly one station, once, and nothing else is. No station is empty.
- Everything that a step depends on is at an earlier station, or earlier at its own.
- No station's steps take longer than the cycle time, and none holds two steps that are to be kept apart.
- The loads, the idle times, the pace and the pace setter are those of the stations' steps.
- No way of grouping the steps within the cycle time has fewer stations than the lower bound, and that bound is exactly the one that [NOTES.md](NOTES.md) gives.

Of the number of stations:
- Before smoothing, no station could take a step from further down the line. Each such step wouldn't be ready, wouldn't fit or would clash.
- If there are steps and none are kept apart, there are fewer stations than twice the lower bound.

Of smoothing:
- It keeps the number of stations, and the pace is no slower.
- Afterward, no step could move to another station, alone or taking any checkpoints there with it, and bring the two loads closer together. That's of the moves that keep the order, put no two steps together that are to be kept apart, and leave no station empty.
- Steps that share a station are in the order that they had along the unsmoothed line.
- A checkpoint that depends on nothing, and that nothing depends on, stays at its station.

### Where the proofs stop
- They take Stet's own library as given, and don't cover running out of memory, time or stack. Only the search tree recurses, and it halves its list at each level.
- They don't say that a line has the fewest stations or the best pace, and it may not. Trading two steps, or moving several that take time together, may still even it out.
- They're about a `Line` as it's returned. If you change it, its figures don't follow, and `pace()` can panic.
- If the input has several faults, they don't say which is reported.

## What's only tested
- That the weights are right, and that the heaviest step that can go in is the one chosen, or the first listed of those that tie. Both are compared with a plain version in [model.tests](model.tests), on drawn input.
- Which shifts smoothing makes on the way, and that each takes along just the checkpoints in its way. Each one is compared with a plain version of the rule in NOTES.md, on drawn input.
- That a job with no checkpoints gets the line that it got before checkpoints could move, on 300 drawn jobs.
- That leveling gets the loads close to even, and only moves a checkpoint to make way. That's how smoothing moves many steps at once, on a large line where single shifts would take too long. The proofs above hold with it too.
- The wording of a `Problem`'s message.
- That 100,000 steps can be balanced, or refused for a circle through them all, by [test/large.stet](test/large.stet). Its shapes include chains with checkpoints, and a milestone between two halves of the job. Each line has to take under a minute.
- That smoothing takes at most 50 times as long as filling, on the drawn mixes of short and long steps in [test/mixed.stet](test/mixed.stet), with and without checkpoints.
