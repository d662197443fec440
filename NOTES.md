# Notes

## Open questions about the spec
None.

## Rules that must always hold
1. Each of my steps is done at exactly one station, and once.
2. No step comes before one that it depends on, along the line or within a station.
3. No station is given more work than the cycle time.
4. Two steps that I want kept apart never share a station.
5. Smoothing never adds a station, and never makes the slowest one slower.
6. No line for my steps has fewer stations than the lower bound.
7. The loads, the idle times and the station that sets the pace are those of the line that I was given.
8. I get a line unless my input has a fault, and a refusal names steps that really have the fault.
9. No station is empty, and filling never leaves a step for a later station if an earlier one could take it.
10. After smoothing, no step could move to another station, taking along the checkpoints in its way, and bring the two loads closer. A checkpoint is a step of time 0, and rules 1 to 9 hold for it whether it moves or not.
11. A crew's line never has more stations than the crew. Its cycle time is its own pace, it's always smoothed, and the rules above hold for it, apart from what they say of filling.
12. No line for that crew is faster than the floor, and I'm never told that no line exists when one does.
13. Keeping my order never moves a step to another station, and never changes a figure or a refusal.
14. For up to 100 steps whose times total at most 100,000, no cycle time gives my crew a faster line than the one I got, or one as fast with fewer stations. One more person never makes that line slower, and finding it takes seconds at most.
15. A large job takes seconds if it has one of these four shapes: one group kept apart from another, a sign-off kept apart from the later work, a row of sign-offs kept apart from each other, or a chain whose neighbors are kept apart. That's no promise for the mixes and other shapes that README.md names as slower.

## Other rules
- The lower bound is the largest of: the total time over the cycle time, rounded up; for each step's time, the stations needed to hold the steps that take at least that long, if each took just that long; and 1, if there are any steps. Only the last of these counts for a crew's line with a pace of 0.
- Smoothing moves a step to the quietest station that may take it, or the last of those that tie. It does so if that brings the two loads closer, or if it swaps them and the step goes down the line. It never takes the last of a station's work, even if checkpoints would stay there.
- A checkpoint moves only to make way for a step that takes time. That step takes the checkpoints in its way to its new station, from however many stations. Going down the line, those are the ones that depend on it, directly or through other checkpoints, and are at a station before its new one. Going up, they're the ones that it depends on in the same way, and are at a station after its new one.
- A station may not take a step if the shift would leave any step ahead of one that it depends on, put two steps together that are to be kept apart (whether they're moving or already there), or leave a station with no step.
- Smoothing doesn't trade one step for another. Steps of 5, 5, 3 and 3, with a cycle time of 10, get loads of 10 and 6.
- If single shifts haven't settled after 4 million tries, smoothing also levels whole stretches of the line at once, and soon stops making swaps.
- Unless I keep my order, a crew's station lists its steps in any order that they can be done in. The same input always gets the same line.
- Above 20 steps, a crew's floor is the longest step, or the total time over the crew, rounded up, if that's more.
