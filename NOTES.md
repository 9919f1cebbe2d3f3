# Notes

## Open questions
None.

## Rules that must always hold
1. No move is accepted unless the load and its swing allowance clear every obstacle and occupied area, all along the way.
2. A move ends with the load hanging still, and on the way it never swings past its allowance.
3. When my jog commands stop arriving, the crane stops.
4. The crane never lifts more than its capacity, or a sculpture that the hook isn't above.
5. A suspected snag stops the hoist at once, and nothing starts again until someone resets it.
6. If the map changes so that the rest of a route isn't clear, the crane brakes.
7. A STOP from anyone stops the crane, and a route that was still being planned doesn't start it again.
8. After anyone's STOP, no JOG moves the crane until jogging has been let go of for 500 ms.
9. Once it has been let go of, a safe JOG on a crane that's ready is accepted.
10. Nothing passes over people, at any height, not even the empty hook.
11. A load is let go of only on the floor, and goes back on the map with the size and weight that it had.
12. A braking crane comes to rest, and only a new command to move starts it again.

## Other rules
- The map takes an area even if it's under the load or across an accepted route, and the crane brakes. That takes a few seconds, so the load can still enter an area that's mapped just ahead of it.
- A crane that's too near something refuses every move until that thing is removed.
- Anyone who connects may drive, and send any command.
- Nothing outlives a restart, which begins with an empty hall and an empty hook.
- A snag is suspected when the load cell is off the load's mapped weight by more than 5 kg plus 5%, or reads over the capacity. It's watched at all times, so a snag needs a RESET however soon it's freed. It brakes the trolley too.
- The crane does one thing at a time. A new move is refused as busy until the last has come to rest, and a move that was cut short is never resumed.
- A jog belongs to no connection, so the same JOG from any client keeps it going. A GOTO, LIFT or LOWER carries on if its client hangs up.
- A connection's commands are carried out in order, so a JOG or a STOP waits while a GOTO before it is planned. The JOG counts as held from within 10 ms of arriving until it's answered, if it's in the first 64 KB that are waiting.
- A jog brakes if something is mapped anywhere ahead of it, however far. Once it has stopped, it can be jogged on.
- A jog never sets a load down, and a GOTO never lowers the hook.
- The trolley stops at each turn, and never travels while hoisting. It travels at up to 800 mm/s, and slower on a long rope, to keep the sway near 200 mm. It hoists at 250 mm/s. A jog travels at up to 200 mm/s and hoists at 100 mm/s.
- A leg waits to begin while the load swings by more than 50 mm.
- The planner needs 1 mm to spare on each side where a route turns.
- A sculpture counts as a square of its radius, since it can turn as it hangs. The empty hook counts as a point.
- A sculpture that stands within the swing allowance of a wall or of people can't be lifted, and none is set down there. Nor is one set down on top of anything.
- A load keeps its name while it's on the hook, and counts toward the map's limit.
