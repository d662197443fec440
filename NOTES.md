# Notes

## Open questions about the spec
None.

## Rules that must always hold
1. Each of my steps is done at exactly one station, and once.
2. No step comes before one that it depends on, along the line or within a station.
3. No station is given more work than the cycle time.
4. Two steps that I want kept apart never share a station.
5. Smoothing never adds a station, and never makes the slowest one slower.
6. No line for my steps has fewer stations than the lower bound.
7. The loads, the idle times and the station that sets the pace are those of the line that I was given.
8. I get a line unless my input has a fault, and a refusal names steps that really have the fault.
9. No station is empty, and filling never leaves a step for a later station if an earlier one could take it.
10. After smoothing, no step could move to another station, taking along the checkpoints in its way, and bring the two loads closer. A checkpoint is a step of time 0, and rules 1 to 9 hold for it whether it moves or not.
11. A crew's line never has more stations than the crew. Its cycle time is its own pace, it's always smoothed, and the rules above hold for it, apart from what they say of filling.
12. No line for that crew is faster than the floor, and I'm never told that no line exists when one does.
13. Keeping my order never moves a step to another station, and never changes a figure or a refusal.
14. For up to 100 steps whose times total at most 100,000, no cycle time gives my crew a faster line than the one I got, and one more person never makes it slower.
15. A large job takes seconds when it keeps one group apart from another, a sign-off from the later work, a row of sign-offs from each other, or a chain's neighbors apart. Rule 10 still holds for it.

## Other rules
- Incompatible steps are pairs that the caller names.
- The lower bound is the largest of: the total time over the cycle time, rounded up; for each step's time, the stations needed to hold the steps that take at least that long, if each took just that long; and 1, if there are any steps. It goes by the times alone, so it can be far too low where dependencies or incompatible pairs decide the number of stations.
- Smoothing moves a step to the quietest station that may take it, or the last of those that tie. It does so if that brings the two loads closer, or if it swaps them and the step goes down the line. It never takes the last of a station's work, even if checkpoints would stay there.
- A step that's shifted takes the checkpoints in its way to the same station, from however many stations. Going down the line, those are the ones that depend on it, directly or through other checkpoints, and are at a station before its new one. Going up, they're the ones that it depends on in the same way, and are at a station after its new one.
- A station may not take a step if the shift would leave any step ahead of one that it depends on, put two steps together that are to be kept apart (whether they're moving or already there), or leave a station with no step.
- A checkpoint moves only to make way for a step that takes time. One with no dependencies either way stays where filling put it.
- Smoothing doesn't trade one step for another. Steps of 5, 5, 3 and 3, with a cycle time of 10, get loads of 10 and 6.
- Smoothing has no time limit, and goes on until no shift would help.
- If single shifts haven't settled after 4 million tries, smoothing also levels whole stretches of the line at once, and soon stops making swaps.
- If I ask to keep my order, a station always lists next the first of its steps in my list that isn't waiting for another. So it follows my list exactly, checkpoints included, unless that would break rule 2 at that station. Links to steps at other stations make no difference.
- Otherwise, when I give a cycle time, a station lists its steps in the order that filling placed them, even after smoothing. When I give a crew, it's any order that they can be done in, and the same input always gets the same line.
- Given a crew, a job of up to 20 steps, counting checkpoints, gets the fastest pace possible, and the fewest stations that can keep it. Its floor is its pace.
- Given a crew, a larger job gets a line that asking by cycle time doesn't show up. A cycle time one less than its pace is refused or needs more stations than the crew, and its pace as the cycle time needs no fewer stations than it has. Its floor is the longest step, or the total time over the crew, rounded up, if that's more.
- If that job has up to 100 steps, and their times total at most 100,000, its line also has the fastest pace of all the smoothed lines that cycle times give and that fit the crew, and the fewest stations of those with that pace. It takes seconds at most.
- If no step takes time, a crew's line has a pace of 0, and its lower bound is 1, or 0 with no steps.
- A crew of less than 1 is refused, and so is a total time of more than the largest Int. No step is too long for a crew.
- If there's no other fault, a crew is refused when steps that are kept apart need more stations. Up to 20 steps, that's when no line exists, and the refusal gives the smallest crew that has one. For a larger job, it's when the largest cycle time needs more stations than the crew, even if a shorter one wouldn't. That refusal says that no line was found, and gives that number of stations as a crew that gets one.
- Callers may build or change a `Line`, and its figures are then their own concern.
