# stations
This Stet package plans a line of stations, such as a kitchen, a workshop or a processing pipeline, where each piece of work passes from one station to the next. You list the steps, how long each takes, which have to come first and which can't share a station. The package decides which station does each step.

You can ask in two ways. Give it a **cycle time**, which is the time that each station has for one piece, and it finds a line with few stations and even loads. Or give it a **crew**, which is the most stations that you can staff, and it finds a fast line for them.

Add it to your project with `stet add PATH/TO/THIS/FOLDER kitchen/stations`. Each example below is a whole program, followed by what it prints.

## Asking by cycle time
```stet
import kitchen/stations { Step }

fn main() {
  steps = [
    Step { name: "chop", time: 4 },
    Step { name: "fry", time: 5, after: ["chop"] },
    Step { name: "whip cream", time: 1, apart_from: ["fry"] },
    Step { name: "plate", time: 2, after: ["fry", "whip cream"] },
  ]

  line = stations.balance(steps, cycle_time: 10)
  for station in line.stations {
    names = station.steps.map(step => step.name).join(", ")
    Console.print("{names}: {station.idle_time} idle")
  }

  Console.print("pace {line.pace()}, and at least {line.lower_bound} stations are needed")
}
```
```
chop, fry: 1 idle
whip cream, plate: 7 idle
pace 9, and at least 2 stations are needed
```

Times are whole numbers in any one unit. `after` names the steps that have to come first, and `apart_from` names those that can't share the station. It's enough for one of a pair to name the other, and names have to match exactly. You can list the steps in any order. That order only breaks ties, in favor of the earlier step, unless you [ask to keep it](#keeping-your-order).

`balance` fills one station after another with the ready steps that have the most work depending on them, which is the ranked positional weight method. Then it smooths the loads, by shifting steps from busier stations to quieter ones. Pass `should_smooth: false` to get the line as it was first filled. The method doesn't always find the fewest stations, so the line comes with a lower bound. If it has that many stations, no line has fewer.

A step of time 0, such as a sign-off or a milestone, is a checkpoint. When smoothing shifts a step, it takes along the checkpoints that are in its way. [NOTES.md](NOTES.md) has the exact rules for that and for the lower bound.

| In a `Line` | What it tells you |
|-|-|
| `stations` | These are the stations in order. Each has its `steps` in an order to do them in, its `load` and its `idle_time`. |
| `idle_time` | This is the idle time of all the stations in one cycle, as an i128. |
| `pace_setter` | This is the index of the slowest station, or of the first if several tie. With no steps there are no stations, and it's none. |
| `pace()` | This is the slowest station's load, which is the shortest cycle time that this line could keep. |
| `lower_bound` | No line has fewer stations than this. It goes by the times alone, so it can be far too low when links or pairs kept apart decide the number. |

`balance` fails with a `Problem`, which prints as a message, if the input has a fault. It has one if the cycle time isn't positive, a step's time is negative or longer than the cycle, two steps share a name, a name is unknown, a step is kept apart from itself, or steps depend on each other in a circle.

## Asking by crew
```stet
import kitchen/stations { Step }

fn main() {
  steps = [
    Step { name: "chop", time: 4 },
    Step { name: "fry", time: 5, after: ["chop"] },
    Step { name: "whip cream", time: 1, apart_from: ["fry"] },
    Step { name: "plate", time: 2, after: ["fry", "whip cream"] },
  ]

  staffed = stations.balance_for_crew(steps, crew: 4)
  for station in staffed.line.stations {
    names = station.steps.map(step => step.name).join(", ")
    Console.print("{names}: {station.idle_time} idle")
  }

  Console.print("pace {staffed.line.pace()}, floor {staffed.floor}, {staffed.spare_crew} spare")
}
```
```
chop: 1 idle
fry: 0 idle
whip cream, plate: 2 idle
pace 5, floor 5, 1 spare
```

| In a `CrewLine` | What it tells you |
|-|-|
| `line` | This is a smoothed `Line` whose cycle time is its own pace, so its idle times and `lower_bound` go by that. If no step takes time, the pace is 0. |
| `spare_crew` | This many of the stations that you allowed aren't used. |
| `floor` | No line for this crew has a faster pace than this. It's at least the longest step, and at least the total time over the crew, rounded up. |

How good the line is depends on the size of the job. Checkpoints count as steps.

- **A job of up to 20 steps** gets the fastest pace possible, and the fewest stations that can keep it. Its floor is its pace.
- **A job of 21 to 100 steps, whose times total at most 100,000,** gets the fastest of all the smoothed lines that `balance` gives, at any cycle time, and that fit the crew. Of those with that pace, it has the fewest stations. So one more person never makes it slower.
- **Beyond either of those limits, another person or another unit of time can make the line slower.** Such a job is only sure of a line that `balance` can't improve on at two cycle times. One less than the line's pace is refused or needs more stations than the crew, and the pace itself needs no fewer stations. Some other cycle time may still give the crew a faster line.

Above 20 steps, the line may fall short of the best there is, since no cycle time need give that one. [slow/nearness.stet](slow/nearness.stet) measures by how much, on drawn jobs whose best line is known. With 21 or 30 steps, the pace was 2.5% to 4% slower on average, and about 15% at worst. With 100 steps or more, it was at most 0.6% slower. Other jobs can do worse than those did.

`balance_for_crew` fails with a `Problem` for the same faults in the steps, except that no step is too long. It can also fail with a `CrewProblem`, which prints as a message too. The last two cases only arise if the input has no other fault.

| Case | When it arises |
|-|-|
| `crew_not_positive` | The crew is less than 1. |
| `total_time_too_long` | The steps' total time is more than the largest Int. |
| `no_line_exists(smallest)` | There are up to 20 steps, and those that are kept apart need more stations. It gives the smallest crew that has a line. |
| `no_line_found(larger)` | There are more than 20 steps, and `balance` needs more stations than the crew when it's given the largest cycle time. It gives that number of stations, which is a crew that gets a line. A shorter cycle time may still fit your crew. |

[demo/main.stet](demo/main.stet) draws a sandwich counter before and after smoothing, and then for a crew of five. To see it, run `stet run demo/main.stet` in this folder.

## Keeping your order
A station lists its steps in an order of its own. To have it follow your list, pass `should_keep_order: true` to `balance`, with or without smoothing, or to `balance_for_crew`.

```stet
import kitchen/stations { Step }

fn main() {
  steps = [
    Step { name: "wipe", time: 1 },
    Step { name: "mix", time: 3 },
    Step { name: "pour", time: 2 },
  ]

  line = stations.balance(steps, cycle_time: 6, should_keep_order: true)
  Console.print(line.stations[0].steps.map(step => step.name).join(", "))
}
```
```
wipe, mix, pour
```

Without the option, it prints `mix, pour, wipe`. Only the listing changes: each step is at the same station, and the figures and refusals are the same.

**A step is still never listed ahead of one that it depends on.** If your list has it that way and the two share a station, the step waits: the station always lists next the first of its steps in your list that isn't waiting for another. So plate (after fry), wipe, fry is listed as wipe, fry, plate. Every other station follows your list exactly, checkpoints included.

## How long it takes
There's no limit on the number of steps, but the time to rank them grows with its square, and smoothing has no time limit. These times come from drawn jobs, on a machine where one job's time can vary twofold.

| Job | Usually | At worst |
|-|-|-|
| 100,000 steps by cycle time, with or without checkpoints or keeping your order | Under 3 seconds | About 20 seconds, apart from the shapes below |
| Up to 100,000 steps, with a group, a sign-off, a row of sign-offs or a chain's neighbors kept apart | Under 3 seconds | 12 seconds |
| 20 steps by crew, where each step doubles the time | 1 second | 3 seconds |
| 21 to 100 steps by crew, with a total time of at most 100,000 | Under a second | 19 seconds |
| 10,000 steps by crew | Under a second | 2 seconds, with a million links |

A job of 100,000 steps used about 75 MB, and one with 2.6 million pairs kept apart used about 250 MB. A name that's repeated in `after` or `apart_from` costs as much as another link.

These shapes are known to be slower:
- **Many chains of short steps have to spread out among linked long ones.** With 100,000 steps, such mixes took 13 to 20 seconds, and one with 54 chains and a tree of steps kept apart from a milestone took up to 85.
- **Each of thousands of steps would take along thousands of checkpoints.** The time grows with the two numbers multiplied, and 33,333 of each took up to 36 seconds.
- **The steps form a tree, and get ever longer.** 100,000 of them took about 10 seconds, with the longest as the cycle time.
- **A crew's job of 21 to 100 steps has very varied times, and dozens of checkpoints that are linked and kept apart.** That's the worst case in the table.

## What's proved
The claims are in [stations.stet](stations.stet), and the terms that they use are at the ends of job.stet, line.stet, bound.stet and crew.stet. They hold for every input.

Every call of `balance` keeps these promises:
- It's refused if the input has one of the faults under [Asking by cycle time](#asking-by-cycle-time), and otherwise it returns a line.
- A refusal is true: the steps that it names have that fault. For a circle, they're all different, each comes after the next, and the last comes after the first.
- It ends, and doesn't panic, so no sum overflows and no index is out of range. How long it takes is only tested.

Every line keeps these rules, where a crew's line has its pace as its cycle time:
- Each step is at exactly one station, once, and nothing else is. No station is empty.
- Everything that a step depends on is at an earlier station, or earlier at its own.
- No station's steps take longer than the cycle time, and none holds two steps that are to be kept apart.
- The loads, the idle times, the pace and the pace setter are those of the stations' steps.
- No way of grouping the steps within the cycle time has fewer stations than the lower bound, and that bound is exactly the one that [NOTES.md](NOTES.md) gives.

The number of stations that `balance` uses is limited in two ways:
- Before smoothing, no station could take a step from further down the line. Each such step wouldn't be ready, wouldn't fit or would clash.
- If there are steps and none are kept apart, there are fewer stations than twice the lower bound.

Smoothing, in `balance`, keeps these promises:
- It keeps the number of stations, and the pace is no slower.
- Afterward, no shift would help: no step could move to another station, alone or with checkpoints, and bring the two loads closer together. A move doesn't count if it would put a step ahead of one that it depends on, put two steps together that are to be kept apart, or leave a station empty.
- Unless you keep your order, steps that share a station are in the order that they had along the unsmoothed line.
- A checkpoint that depends on nothing, and that nothing depends on, stays at its station.

Every call of `balance_for_crew` keeps these promises:
- The line has no more stations than the crew, and the spare crew is the rest. No shift would help, in the sense above.
- No line for that crew is faster than the floor. The floor is no more than the pace, and at least the longest step and the total time over the crew.
- Up to 20 steps, the floor is the pace, and no line with fewer stations can keep that pace.
- Input with a fault is refused, and every refusal is true.
- With no fault and up to 20 steps, it's refused only if the crew has no line. That's `no_line_exists`, which gives the smallest crew that has one.
- With no fault and more steps, it's refused only if `balance`, given the largest cycle time, needs more stations than the crew. That's `no_line_found`, and a shorter cycle time may still fit the crew.
- The larger crew that either refusal gives gets a line.
- It ends, and doesn't panic.

Keeping your order, by cycle time or by crew, changes only the listing:
- Each step is at the station that it would be at without the option. The loads, the idle times, the pace setter, the lower bound, the floor and the spare crew are the same.
- Input is refused just when it would be without the option, and with the same refusal.
- A station always lists next the first of its steps in your list that isn't waiting for another. So a station whose steps can be done in your order lists them in just that order.

### Where the proofs stop
- They take Stet's own library as given, and don't cover running out of memory, time or stack. Only the search tree and the search of a small job's sets recurse, and both halve a list at each level.
- Except for a crew's line of up to 20 steps, they don't say that a line has the fewest stations or the best pace, and it may not. Trading two steps, or moving several that take time together, may still even it out. Above 20 steps, it's only tested that the crew is put to good use: one station that did all the work could meet the claims.
- They're about a `Line` as it's returned. You may build or change one, but then its figures don't follow, and `pace()` can panic.
- If the input has several faults, they don't say which is reported.

## What's only tested
Most of these are compared, on drawn input, with a slow and plain version of the package in [model.tests](model.tests).

- The weights are right, and filling chooses the heaviest step that can go in, or the first listed of those that tie.
- Each shift that smoothing makes follows the rule in NOTES.md, and takes along just the checkpoints in its way.
- On a large line, where single shifts would take too long, smoothing also moves many steps at once, which is called leveling. The proofs above hold with it, but it's only tested that it gets the loads close to even, and only moves a checkpoint to make way.
- A crew's job of 21 to 100 steps, whose times total at most 100,000, gets the best line that any cycle time gives, and one more person never makes it slower. That's compared with `balance` at every cycle time.
- `balance` can't improve on a crew's line of more than 20 steps, given its pace or one less as the cycle time.
- The smoothed lines of 4,300 drawn jobs of up to 100 steps match two recorded fingerprints, so a change to any of them is noticed.
- The refusals' messages are worded as they should be.
- Large jobs finish in time, and 100,000 steps in a circle are refused. The scripts in [test/](test) check that for the kinds of job under [How long it takes](#how-long-it-takes), though not for the slowest examples there. They allow each job 20 to 60 seconds, or for smoothing a mix of short and long steps, 50 times as long as filling took.
