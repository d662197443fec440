# Notes

## Open questions about the spec
- **What are "incompatible steps"?** The spec forbids them in one station, but doesn't list them among the inputs. The caller names pairs: a step lists the steps that it has to be kept apart from.
- **May smoothing trade two steps?** The spec says that it "shifts steps", so it moves one at a time. Trades would even out some lines further: steps of 5, 5, 3 and 3, with a cycle time of 10, get loads of 10 and 6, and not 8 and 8.
- **May smoothing move a step that takes no time?** It doesn't, so a checkpoint can cost a lot. With a cycle time of 10, a chain of 5, 5 and 1 gets loads of 5 and 6, but with a checkpoint before the last step it gets 10 and 1. The alternative is to take such steps along with their neighbors.
- **Should smoothing have a limit on its running time?** It has none, and goes on until no shift would help. A limit would bound the wait on every input, but could return a less even line.
- **Which lower bound?** The spec names none. Ours goes by the times alone, so it can be far too low where dependencies or incompatible pairs decide the number of stations.

## Rules that must always hold
1. Each of my steps is done at exactly one station, and once.
2. No step comes before one that it depends on, along the line or within a station.
3. No station is given more work than the cycle time.
4. Two steps that I want kept apart never share a station.
5. Smoothing never adds a station, and never makes the slowest one slower.
6. No line for my steps has fewer stations than the lower bound.
7. The loads, the idle times and the station that sets the pace are those of the line that I was given.
8. I get a line unless my input has a fault, and a refusal names steps that really have the fault.
9. No station is empty, and filling never leaves a step for a later station if an earlier one could take it.

## Other rules
- The lower bound is the largest of: the total time over the cycle time, rounded up; for each step's time, the stations needed to hold the steps that take at least that long, if each took just that long; and 1, if there are any steps.
- Smoothing moves a step to the quietest station that may take it, or the last of those that tie. It does so if that brings the two loads closer, or if it swaps them and the step goes down the line. It never takes the last of a station's work, even if steps that take no time would stay there.
- If single shifts haven't settled after 4 million tries, smoothing also levels whole stretches of the line at once, and soon stops making swaps.
- Smoothing never moves a step that takes no time, so such a step can hold its neighbors in place.
- A station lists its steps in the order that filling placed them, even after smoothing.
