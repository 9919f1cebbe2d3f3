# Notes

## Rules that must always hold
1. No move is accepted unless the load and its swing allowance clear everything on the map, all along the way, and nothing passes over people at any height, not even the empty hook. The one exception is that no sculpture keeps the empty hook from rising.
2. If the map changes so that the rest of a route isn't clear, the crane brakes. So a sculpture that's mapped in the way of the travel brakes the rise before it, and the hook can then rise again. If people are mapped or remapped too late to stop for, whoever did that is warned.
3. A move ends with the load hanging still, and on the way no part of it swings past its allowance, counting any swing that was left from before.
4. The crane never lifts more than its capacity, or a sculpture that the hook isn't above.
5. A load is let go of only on the floor, and goes back on the map with the size and weight that it had.
6. When jog commands stop arriving, the crane stops.
7. A STOP from anyone stops the crane, even after hours of silence or if its client hangs up. Neither a route that was still being planned, nor any command that reached the server before it, starts the crane again. README.md gives the limits on this and rule 9.
8. A suspected snag stops the hoist at once, and nothing starts again until someone sends a RESET after it has been freed.
9. After anyone's STOP, or a snag, no JOG moves the crane until jogging has been let go of for 500 ms. Then a safe JOG on a crane that's ready is accepted.
10. A braking crane comes to rest. A move or a list that was cut short never goes on by itself, and only a new command to move starts the crane again.
11. A CARRY never takes hold of a sculpture unless, on the map as it is then, its route is clear and its spot has room, and it has the place, size and weight that it was planned for.
12. A list that ends with `halt=none` has left every sculpture on its spot, and moved nothing else. That speaks for what the crane did: it needn't notice a client's change to a sculpture that it's done with, or has dropped.
13. A PLAN changes nothing, and nor does a CARRY unless everything on its list can be carried.
14. A REMAP changes just its own thing, or nothing at all if it's refused. No client ever finds that thing missing from the map, or on it twice.
15. Every whole line that has reached the server is carried out, in order, as if its client had stayed and read the replies. A line that's cut short isn't, nor is anything behind a bad line.

## Other rules
### The map
- The map takes a thing even if it's under the load or across an accepted route. A REMAP brakes a move or halts a list just as mapping the thing with those numbers would.
- Where several things block a move or are equally near, the one that was first mapped is named. A remapped thing keeps its turn.
- A load keeps its name while it's on the hook, and counts toward the map's limit. A name that's in use gets `name_taken`, even on a full map. A REMAP of the load as an OBSTACLE or OCCUPIED gets `wrong_kind`, and not `loaded`.
- A sculpture counts as a square of its radius, since it can turn as it hangs. The empty hook counts as a point. A load with no radius or height is still a load.

### Moves
- A crane that's too near anything refuses every move until that thing is removed, or remapped clear of it, except for the empty hook's rise out of a sculpture. If that's too tall to travel over, a GOTO or a carry from inside it gets `blocked`.
- A sculpture that stands within the swing allowance of a wall or of people can't be lifted, and none is set down there, or on top of anything.
- A move belongs to no connection. The same JOG from any client keeps a jog going, and any other move carries on if its client hangs up.
- A jog brakes if something is mapped anywhere ahead of it, however far, or less than 200 mm below where it would end. Once it has stopped, it can be jogged on.
- A jog never sets a load down, and a GOTO never lowers the hook.
- The trolley stops at each turn, and never travels while hoisting. The planner needs 1 mm to spare on each side where a route turns.
- The trolley travels at up to 800 mm/s, and slower on a long rope, to keep the sway near 200 mm. The hoist runs at 250 mm/s. A jog travels at up to 200 mm/s and hoists at 100 mm/s.
- A leg waits to begin while the load swings by more than 50 mm at its middle. To leave its foot room for that, a load over 2 m tall may be slowed further, in jogs too, but by no more than half. Where that isn't enough, the limit falls, though never to 30 mm: for a load of nearly 2 m on a short rope, or a very tall one.

### Lists
- A list is checked against the map again once it has been planned. If something was mapped in the way of any carry meanwhile, it's refused as `blocked`. If one of its sculptures was changed, it's refused for that name as it would be now, or else as `interrupted`.
- A list brakes with `halt=lift_refused`, even in a rise, as soon as the name of the sculpture that it's fetching is mapped as anything else. One that's only removed may be mapped again as it was until the hook reaches it, and a later one until its turn. If a carry's turn comes with its sculpture changed and its way blocked too, the halt is `lift_refused`.
- While a list is braking, `left` still counts the carries that it had left.
- A listed load that hangs right over its spot, even on the floor, is carried like any other, with an empty `route=`.

### Snags
- The load cell is watched at all times, so a snag needs a RESET however soon it's freed.
- A snag is freed by the SNAG that brings the load cell back within its limits. A `SNAG 0` whose turn comes after that frees nothing, so it neither helps the RESET behind it nor spoils an earlier one.

### Connections
- A JOG that's waiting for its turn counts as held from within 10 ms of arriving until it's carried out or refused, even if its client has stopped reading.
- A command that had to wait may be taken to be up to 10 ms older than it is. Once 32 KB are waiting on a connection, all that follows counts as that old, until the server has caught up. On a busy server, a JOG's 500 ms may count from when the server first got round to it.
- A full server may give a new client the place of one that has stalled in the middle of a line.
