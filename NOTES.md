# Notes

## Rules that must always hold
1. No move is accepted unless the load and its swing allowance clear every obstacle and occupied area, all along the way. The same goes for sculptures, except as rule 20 says.
2. A move ends with the load hanging still, and on the way no part of it swings past its allowance, counting any swing that was left from before.
3. When my jog commands stop arriving, the crane stops.
4. The crane never lifts more than its capacity, or a sculpture that the hook isn't above.
5. A suspected snag stops the hoist at once, and nothing starts again until someone sends a RESET after it has been freed.
6. If the map changes so that the rest of a route isn't clear, the crane brakes.
7. A STOP from anyone stops the crane, even after hours of silence or if its client hangs up, and a route that was still being planned doesn't start it again. Nor does any command that reached the server before it. README.md gives the limits on this and rule 8, for a client that's far behind, for a hang-up and for a full server.
8. After anyone's STOP, or a snag, no JOG moves the crane until jogging has been let go of for 500 ms.
9. Once it has been let go of, a safe JOG on a crane that's ready is accepted.
10. Nothing passes over people, at any height, not even the empty hook. If they're mapped too late for that, whoever maps or remaps them is warned.
11. A load is let go of only on the floor, and goes back on the map with the size and weight that it had.
12. A braking crane comes to rest, and only a new command to move starts it again.
13. A CARRY never takes hold of a sculpture unless, on the map as it is then, its route is clear and its spot has room. Nor does it lift one that's no longer mapped with the place, size and weight that it was planned for.
14. A list that ends with `halt=none` has left every sculpture on its spot, and moved nothing else. That speaks for what the crane did: it needn't notice a client's change to a sculpture that it's done with, or has dropped.
15. A list that was cut short never goes on by itself.
16. A PLAN changes nothing, and nor does a CARRY unless everything on its list can be carried.
17. No client ever finds a remapped thing missing from the map, or on it twice.
18. A REMAP changes nothing else on the map, and one that's refused changes nothing at all.
19. Every whole line that has reached the server is carried out, in order, as if its client had stayed and read the replies. A line that's cut short isn't, nor is anything behind a bad line.
20. No sculpture ever keeps the empty hook from rising. But one that's mapped in the way of the travel after a rise brakes that rise, by rule 6, as does a change to the sculpture that a list is fetching. The hook can then rise again.

## Other rules
- The map takes an area even if it's under the load or across an accepted route, and the crane brakes. That takes a few seconds, so the load can still enter an area that's mapped just ahead of it.
- A crane that's too near something refuses every move until that thing is removed, or remapped clear of it. Only the empty hook can rise out of a sculpture. If that's too tall to travel over, a GOTO or a carry from inside it gets `blocked`.
- A REMAP brakes a move or halts a list just as mapping the thing with those numbers would. So one with the same numbers stops nothing.
- A remapped thing keeps its turn on the map, so where several things block a move or are equally near, the one that was first mapped is still the one that's named.
- A REMAP of the load on the hook as an OBSTACLE or OCCUPIED gets `wrong_kind`, and not `loaded`.
- Anyone who connects may drive, and send any command.
- A full server may give a new client the place of one that has stalled in the middle of a line.
- Nothing outlives a restart, which begins with an empty hall and an empty hook.
- A snag is suspected when the load cell is off the load's mapped weight by more than 5 kg plus 5%, or reads over the capacity. It's watched at all times, so a snag needs a RESET however soon it's freed. It brakes the trolley too.
- A snag is freed by the SNAG that brings the load cell back within those limits. A `SNAG 0` whose turn comes after that frees nothing, so it neither helps the RESET behind it nor spoils an earlier one.
- The crane does one thing at a time. A new move is refused as busy until the last has come to rest, and a move that was cut short is never resumed.
- A jog belongs to no connection, so the same JOG from any client keeps it going. A GOTO, LIFT, LOWER or CARRY carries on if its client hangs up.
- A JOG that's waiting for its turn counts as held from within 10 ms of arriving until it's carried out or refused, even if its client has stopped reading.
- A command that had to wait may be taken to be up to 10 ms older than it is. Once 32 KB are waiting on a connection, all that follows counts as that old, until the server has caught up.
- On a busy server, a JOG's 500 ms may count from when the server first got round to it.
- A jog brakes if something is mapped anywhere ahead of it, however far, or less than 200 mm below where it would end. Once it has stopped, it can be jogged on.
- A jog never sets a load down, and a GOTO never lowers the hook.
- The trolley stops at each turn, and never travels while hoisting. It travels at up to 800 mm/s, and slower on a long rope, to keep the sway near 200 mm. A load over 2 m tall is slowed further, in jogs too, where that leaves its foot room for 50 mm of earlier swing, but by less than half. It hoists at 250 mm/s. A jog travels at up to 200 mm/s and hoists at 100 mm/s.
- A leg waits to begin while the load swings by more than 50 mm at its middle. That limit falls, though never to 30 mm, where the foot needs it and the load can't be slowed: one of nearly 2 m on a short rope, or a very tall one.
- The planner needs 1 mm to spare on each side where a route turns.
- A SCULPTURE is a bad command if its radius is over 25 m, or reaches outside the range of coordinates.
- A sculpture counts as a square of its radius, since it can turn as it hangs. The empty hook counts as a point. A load with no radius or height is still a load.
- A sculpture that stands within the swing allowance of a wall or of people can't be lifted, and none is set down there. Nor is one set down on top of anything.
- A load keeps its name while it's on the hook, and counts toward the map's limit.
- A list is checked against the map again once it has been planned. If something was mapped in the way of any carry meanwhile, it's refused as `blocked`. If one of its sculptures was changed, it's refused for that name as it would be now, or else as `interrupted`.
- A list ends with `halt=lift_refused` as soon as the name of the sculpture that it's fetching is mapped as anything else. One that's only removed may be mapped again as it was until the hook reaches it, and a later one until its turn.
- If a carry's turn comes with its sculpture changed and its way blocked too, the halt is `lift_refused`.
- While a list is braking, `left` still counts the carries that it had left.
- A listed load that hangs right over its spot, even on the floor, is carried like any other, with an empty `route=`.
