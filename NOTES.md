# Notes

## Open questions
SPEC.md is a short brief. These are the readings that the program takes, for the owner to confirm.
- **May a load pass over an occupied area, if it's high enough?** Taken as no, at any height, and the same for the empty hook.
- **What if an area is mapped under a load, or across a route that was already accepted?** The map takes it, since the people are there either way, and the crane brakes. Braking takes a few seconds, so the load can still enter an area that's mapped just ahead of it. A crane that's too near something refuses every move until that thing is removed.
- **Who may drive?** The brief has no sign-in, so anyone who can connect may send any command.
- **Does the map outlive the server?** Taken as no. A restart begins with an empty hall and an empty hook.

## Rules that must always hold
1. No move is accepted unless the load and its swing allowance clear every obstacle and occupied area, all along the way.
2. A move ends with the load hanging still, and on the way it never swings past its allowance.
3. When my jog commands stop arriving, the crane stops.
4. The crane never lifts more than its capacity, or a sculpture that the hook isn't above.
5. A suspected snag stops the hoist at once, and nothing starts again until someone resets it.
6. If the map changes so that the rest of a route isn't clear, the crane brakes.
7. A STOP from anyone stops the crane, and a route that was still being planned doesn't start it again.
