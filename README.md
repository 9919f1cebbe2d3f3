# Exhibition hall overhead crane

A simulated bridge crane that carries sculptures across a hall full of booths. Planners send it a map of heights over TCP, and then jog it or give it a destination. It chooses a lifting height and a route, and splits each change of speed into two pushes, half a swing apart, so that the load ends up hanging still.

## Running it
Build it with `stet build`, and start it:

    tmp/main --listen 127.0.0.1:9000

`--length`, `--width` and `--height` give the hall's size in mm (60000, 40000 and 9000 by default), and `--capacity` gives the heaviest load in kg (5000). The hook starts at the top, in the middle. The crane runs in real time and saves nothing. There's no sign-in, so listen only where every caller may drive it.

Here's a session, with any line-based client. After each move, send POLL until it says `state=idle`.

    > OBSTACLE wall 34000 0 34100 40000 2500
    OK
    > OCCUPIED crew 36000 18000 37000 21000
    OK
    > SCULPTURE bull 30000 20000 600 1800 900
    OK
    > LIFT bull
    OK
    > GOTO 40000 20000
    OK z=4500 seconds=40.5 route=35099,21901;37901,21901;40000,20000
    > LOWER
    OK

One command does all of that, for up to 20 sculptures. This takes the bull back:

    > CARRY bull 30000 20000
    OK seconds=53.8 load=bull z=4500 route=37901,21901;35099,21901;30000,20000

## The protocol
A command is one line of words, and gets one line back: `OK …` or `ERR reason`. Lengths are whole millimeters from a corner of the floor, from 0 to 1000000. A name has up to 64 letters, digits, `-` and `_`. A refused command changes nothing, except that a refused JOG counts as holding (see below). A line has up to 256 bytes, or 5,120 for a CARRY or a PLAN. One that isn't a command gets `ERR bad_command` and closes the connection.

A connection may be silent between commands for 12 hours, whether or not it has sent one yet, and keeps its place even if the server is full. It's closed after that, or after a minute of silence in the middle of a line.

**A full server refuses newcomers, even a spotter with a STOP,** so connect spotters before the crane moves. They get `ERR server_full`. The server has places for nearly three quarters as many connections as it may open files (`ulimit -Hn`): 704 for 1,024 files, and 3,008 for 4,096. It may have fewer if its memory is limited, and one address on the Internet gets only some of them. A client that died without hanging up holds its place for the 12 hours.

| Command | What it does |
|-|-|
| `OBSTACLE name x1 y1 x2 y2 height` | Maps a wall or a booth, by two opposite corners. |
| `OCCUPIED name x1 y1 x2 y2` | Maps an area with people in it, which nothing passes over. The reply is `OK too_close` if the load, or the empty hook, is within 300 mm of it, or will be before it comes to rest. That's measured with no sway, and a slanting leg may warn 1 mm early. |
| `SCULPTURE name x y radius height kg` | Maps a sculpture that stands on the floor. It's an obstacle until it's lifted. |
| `REMAP …` | Followed by a whole OBSTACLE, OCCUPIED or SCULPTURE command, gives the thing of that name those numbers in place of its old ones, in one step. It works while the crane is moving or snagged, and on a full map. The crane brakes if the thing is now in its way, and people get `OK too_close` as for OCCUPIED. The load on the hook has to be set down first. |
| `REMOVE name` | Takes something off the map. |
| `GOTO x y` | Rises if it has to, and travels there. The reply has the hook's height, the time that it will take, and the end of each leg. |
| `JOG +x` | Moves slowly along `+x`, `-x`, `+y`, `-y`, `+z` or `-z`. It lasts from 490 to 500 ms, so repeat it sooner than that to keep going. It stops short of anything in its way. |
| `LIFT name` | Lowers the hook, and lifts the sculpture 200 mm. The hook has to be within 100 mm of its center. |
| `LOWER` | Sets the load on the floor, and puts it back on the map. |
| `CARRY name x y …` | Takes each of 1 to 20 different sculptures to its spot (see Lists). |
| `PLAN name x y …` | Gets the reply that CARRY would get, and changes nothing. |
| `STOP` | Stops the hoist at once, and the trolley in half a swing plus a second. If a jog is held, it locks jogging. |
| `SNAG kg` | Simulates something that pulls the hook down, or bears it up if `kg` is negative. `SNAG 0` frees it. |
| `RESET` | Lets the crane move again after a snag, if it was sent after that was last freed. Otherwise it gets `ERR snagged`. If it ends a snag while a jog is held, it locks jogging. With no snag, it gets `OK`. |
| `POLL` | Reports on the crane. |

    OK state=traveling x=34867 y=21814 z=4500 sway_x=164 sway_y=61 clearance=387 nearest=wall load=bull kg=900 halt=none

- `state` is `idle`, `hoisting`, `traveling`, `settling` (waiting for a swing to die down), `braking` or `snagged`.
- `x`, `y` and `z` are where the hook would be with no sway, and `sway_x` and `sway_y` are how far the load's middle has swung from there. The load hangs in line with the rope, so its foot swings (rope + height) / (rope + height / 2) times as far, where rope is the hall's height less `z`. The foot stays within the 300 mm allowance, and a load that's over 2 m tall may travel more slowly for that.
- `clearance` is the distance from the load, or the empty hook, to `nearest`, which is a name, `(floor)` or `(wall)`. It goes by the sway of the load's middle too, so a tall load's foot can be nearer than that.
- `load` is a name or `(none)`, and `kg` is what the load cell reads.
- `halt` says why the latest move was cut short: `stopped`, `jog_timeout`, `blocked` (something was mapped in its way), `snag`, `lift_refused` (the map changed while the hook came down, or a list's sculpture did) or `none`.
- From when a list is accepted until the crane is at rest, the poll ends with `carry=NAME left=N`: the current sculpture, and how many come after it.

A client may send commands without waiting, and they're carried out in order. So they wait while a GOTO, CARRY or PLAN before them is planned, which can take seconds for each route. A STOP ends any planning. One that's in the first 64 KB behind its own client's command does so within about 10 ms, and then waits only for the other commands before it. A JOG's 500 ms count from when it arrived.

A move that reached the server before someone else's STOP never starts after it. It's halted by that STOP, or gets `ERR interrupted`. Likewise a RESET that came before someone else freed the snag gets `ERR snagged`. **Where the server can't tell which came first, it refuses,** so send the command again. The limits are these:
- On a quiet server, a client that has read its replies is never refused on that ground 100 ms or more after the STOP, or the freeing, was answered. It can take longer on a busy server, or for a client that's behind.
- Nothing is refused for following its own client's STOP or `SNAG 0`.
- A command has reached the server once its whole line is on the server's machine, even if its connection hasn't been accepted yet. One that was still on its way, or held back on its client's machine, may count as sent after the STOP.

**A client may hang up at any time.** Every whole line that has reached the server is still carried out, in order, up to any bad line. A client that has read nothing for a minute, while the server waits to write, is cut off in the same way. A hang-up can still lose:
- the replies, so the client never learns that a command was refused, or that people are `too_close`, or that the server was full and read nothing.
- a last line with no end of line.
- what hadn't yet reached the server. A client's machine throws away what it has still to send if the socket is closed with replies unread, or a reply arrives after that. That can be the end of a large upload, a small write that it was holding back (turn on `TCP_NODELAY`), or a packet that the network lost. A server on a system other than Linux may drop unread input then too.

To be sure of a STOP, wait for its `OK`.

**Send STOP and JOG on connections of their own,** and read their replies. The server doesn't see past the first 64 KB that are waiting on a connection. A STOP there waits its turn, and a JOG there isn't held, so the jog lock (below) can end, or never begin, though the operator never let go. A STOP also waits while its client is behind on its replies, until that reads them, hangs up or is cut off.

After a STOP or a snag, the operator has to let go before jogging again. A jog is *held* while the latest JOG is less than 500 ms old, whoever sent it, in whatever direction, and even if it was refused. A STOP that arrives then locks jogging, and so does a RESET that ends a snag. Every JOG then gets `ERR stopped` and moves nothing. The lock ends once 500 ms pass with no JOG, and nothing else ends it. It doesn't affect GOTO, LIFT, LOWER or CARRY.

**A sculpture never blocks or brakes the empty hook on its way straight up,** in a `JOG +z` or in the rise that begins a GOTO or a carry. So the hook can always leave a sculpture that was remapped around it. Obstacles and people still block it, and the travel after a rise has to be clear as usual.

| `ERR` | Why |
|-|-|
| `blocked name` | The load would come within its 300 mm swing allowance of that thing, or travel less than 200 mm above it. |
| `out_of_reach` | The same for the hall's walls and floor, or the rope would be shorter than 1 m. |
| `no_route` | There's no way over or around. |
| `too_heavy`, `not_above`, `not_a_sculpture` | It can't be lifted. |
| `loaded`, `not_loaded` | The hook already has a load (for a list, one that isn't on it, and for a REMAP, the one that it names), or has none. |
| `busy`, `snagged` | The crane is still moving, or needs a RESET. |
| `stopped` | Jogging is locked by a STOP, or by the RESET of a snag. Of a JOG's refusals, only `snagged` comes before this. |
| `interrupted` | A STOP came, or may have come, after the move was sent, or the crane was moved while the route was being planned, or a list's sculpture was changed meanwhile. |
| `too_late` | A JOG waited 500 ms for its turn. |
| `name_taken`, `unknown_name`, `map_full` | The map holds 2,000 things, each with its own name. |
| `wrong_kind` | A REMAP can't turn an obstacle, an occupied area or a sculpture into one of the others. |
| `server_full` | There are too many connections. |

### Lists
One carry goes as a GOTO to the sculpture's center, a LIFT, a GOTO to its spot and a LOWER would, with no pause between them. A sculpture that already stands exactly on its spot is dropped from the list, unchecked. A load that's on the hook goes first, from where it hangs. Next always comes the first one left that can be carried, with the hook and the map as the earlier carries will leave them, and no other order is tried. So after a halt, the same line finishes the job.

The reply has the time for the whole list, and then `load=NAME z=Z route=…` for each carry in order, which is its travel with the load. With nothing to carry it's `OK seconds=0.0`, and nothing changes. Unless everything can be carried, nothing moves, and the refusal is the first of these that applies. The last two name the sculpture, as in `ERR blocked plinth load=bull`.
1. `interrupted`, `snagged` or `busy`, as for GOTO, and then `loaded`.
2. `unknown_name`, `not_a_sculpture` or `too_heavy`, for the first name that has one.
3. What the first refused step would get, for the load on the hook, or else for the first one left once none can be carried.

A list is one move, so the crane is never idle between its steps, and other moves get `busy`. Any halt ends the whole list, and any load stays on the hook. Its routes are fixed when it's accepted:
- If something is mapped in the way of the rest of the current carry, including its spot, the crane brakes at once, with `halt=blocked`.
- A later carry is checked when its turn comes. If it isn't clear then, the list ends right there, with `halt=blocked`.
- A sculpture that's no longer mapped with the place, size and weight that it was planned for is never lifted. Earlier carries finish, and the list ends with `halt=lift_refused` by the time that the hook reaches it.
- `halt=none` speaks for what the crane did. A list doesn't check again on a sculpture that it has set down or dropped.

## What's proved
Up to "The server", these are about the controller, which is the part that drives the crane. They hold for any order in which commands reach it. Its times are counted in ticks of 10 ms, apart from the jog lock's.

A load is *clear*, or *has room*, if it has at least 1 m of rope, its 300 mm swing allowance free on each side, and 200 mm below it while it travels or is jogged down. That's measured with no sway. That the sway stays within the allowance is only tested. For an empty hook that's going straight up, sculptures don't count.

**Clearance**
- Every move that's accepted keeps the load clear, at every point on the way, and the hook stays on its route. If something is then mapped in its way, the crane brakes, though it may not stop in time.
- So the load, or the empty hook, never moves to within 300 mm of people, unless it's braking for something that was mapped in its way. Even then it stays inside the hall.
- People count as too close just when the load is within 300 mm of them, or will be before it next stops. A slanting leg may count them 1 mm early. Once the crane is braking, nothing changes its path or where it will stop.
- A jog down is headed for a place with 200 mm free under the load, whenever a thing was mapped, or else it's braking.
- Each leg's two pushes are half a swing apart, to within a tick, for the rope and the load as they are.
- The speed that's chosen for a leg isn't lowered for a load's height up to 2 m, and by no more than half for a taller one.

**Loads and the map**
- Mapping a thing adds just that thing, and removing one takes off just that one. Apart from those, the map changes only when a thing is remapped, or a sculpture is lifted or set down.
- A new thing is refused as `name_taken` just when its name is on the map or the hook, and otherwise only as `map_full`, when those come to 2,000.
- Remapping is accepted just when the map has a thing of that name and kind, whatever the crane is doing and however full the map is. It replaces just that thing, so the map has the same names as before, each once. One that's refused changes nothing at all.
- The hook never holds a sculpture whose mapped weight is over the capacity. A LIFT is accepted only with the hook above the sculpture and within 100 mm of its center, and it takes hold only with the hook on its center.
- A load is let go of only on the floor. It goes back on the map under the hook, with the name, size and weight that it was lifted with.
- A move that ends with `halt=none` has done its job: the hook is exactly at the end of the route, the sculpture is on the hook, or the load has been let go of.

**Lists**
- A list that's accepted has a carry to its spot for each listed sculpture that isn't there, and none for anything that isn't listed. One that's refused, or has no carries, changes nothing.
- It takes hold only of the current carry's sculpture, mapped with the place, size and weight that were planned, and only if its whole route is clear and its spot has room on the map as it is then.
- While the hook is on its way to a sculpture, that route and spot are clear too, or else the crane is braking.
- A list gets past a carry only by setting that sculpture on its spot, and ends with `halt=none` only once it's past them all. It doesn't move that sculpture again, or ever move anything that it has no carry for. A client can still remove or remap any of them.
- A list that's cut short ends when the crane is at rest, with a halt, and nothing of it is kept.

**Stopping**
- A jog is braking once 500 ms have passed since its last command, and at rest within 8.6 s of that command. Only a JOG that's carried out keeps it going, and not any other command, or a JOG that's refused or waiting.
- After a STOP the crane is idle or braking, and a route or a list that was planned from the crane as it was before is refused.
- Braking holds the hoist at once, and brings the trolley to rest in half a swing plus a second, which is 8.1 s on the longest rope. No command puts that off or resumes the move, and nothing is lifted or let go of meanwhile.
- A crane that's idle stays where it is until a GOTO, JOG, LIFT, LOWER or CARRY is accepted.
- A STOP locks jogging just when a jog is held, and so does a RESET that ends a snag. Nothing else locks it, and only 500 ms with no JOG unlock it. While it's locked no jog runs, and every JOG is refused as `stopped`, or as `snagged` if there's a snag.
- Every JOG counts as holding, and a refused one changes nothing else.

**Snags**
- A snag is suspected just when the load cell is off the load's weight by more than 5 kg plus 5%, or reads over the capacity. That's at once for a SNAG, and by the next tick if lifting or letting go changed the weight.
- From then on the hook's height doesn't change, and any move that's left is braking, until a RESET. A RESET is refused just while the load cell still reads that way, or if the crane is snagged and the RESET's stamp (see below) is from before the snag was last freed. Apart from the jog lock, it changes nothing else.

**Safe moves are accepted** by a crane that's idle and not snagged:
- a JOG that isn't too late, unless jogging is locked, just when the load has room to move 1 mm that way. It sets off in that direction, and is otherwise refused as `blocked` or `out_of_reach`. The same JOG keeps a running jog going.
- among those JOGs, a `JOG +z` with the empty hook below the top, and no obstacle or people within 300 mm of it, whatever sculptures there are. No sculpture that's mapped or remapped brakes it.
- a LOWER, just when there's a load, with room from where it is down to the floor.
- a LIFT with an empty hook, if the sculpture is light enough and under the hook, and there's room to reach it and raise it.
- a route from the planner, if it has room all the way, and since its planning began there has been no STOP, and the hook and the load are as they were.

A slanting leg needs 1 mm more room than the allowance.

**Crashes**
- The controller never panics in a tick, a JOG, a LIFT or a LOWER, or when it remaps a thing or accepts a route. Its other commands aren't proved not to, and their rules are proved for when they don't.
- That the legs of a route join up, and the carries of a list, is checked on every call, and not proved.

**The server**
- Only a JOG whose turn has come jogs the crane. Only a CARRY begins a list, and never a PLAN. Only a RESET ends a snag.
- Only a REMAP remaps a thing, and never by removing and adding it.
- Each STOP that's carried out reaches the controller.
- The server gives each command a *stamp*, which is its estimate of when that arrived. That those are right is only tested. No move starts if a STOP has been carried out since its stamp, and a JOG's 500 ms and a RESET go by their stamps too.

## What's only tested
- That the swing cancels, and that the load's foot stays inside its allowance, for loads and halls of any height and with a swing left from before. The load's middle is compared with an exact pendulum, which sways under 205 mm during a move and under 5 mm after it.
- That a move that isn't halted comes to an end, when its reply said, and that a jog goes as far as there's room.
- That the reply to OCCUPIED or REMAP OCCUPIED passes on the controller's warning, and that no other reply has one.
- That clients who race with a REMAP always find the thing on the map, and whether a refused one gets `wrong_kind` or `loaded`.
- That a GOTO or a carry finds its way out of a sculpture that's around the empty hook.
- That the crane brakes only for cause, and not, say, for a thing that's mapped behind it, or remapped as it was.
- That the planner finds a route when there is one, that the route ends where it was asked to, and its choice of height. It picks the quickest of up to eight tries, which may not be the quickest of all.
- A list's order, routes, time and refusals, and that one that can be carried is accepted. Those are compared with trying the four commands by hand. Also that a PLAN gets the reply that a CARRY would, which halt a list ends with, and that what's only in the way of a later carry stops nothing yet.
- The numbers in a poll, the protocol, how long a connection may be silent, and that each command reaches the controller, and its change is kept.
- That the stamps are right: that nothing that reached the server before a STOP or a freeing counts as after it, and the limit of 100 ms. That's tried with new, idle, planning and lagging clients, on a quiet and a busy server.
- That a client's lines are carried out after it hangs up.
- That a STOP ends the planning, doesn't wait for its own client's GOTO, and counts against clients that have only just connected.
- That the server counts a JOG as holding when it's refused, or is waiting behind other commands or unread replies, and that GOTO, LIFT, LOWER and CARRY reach the controller while jogging is locked.

A route across a full map can take seconds to plan, and the slowest that was tried took 14 s for a list of one sculpture. A list has two routes for each sculpture, and more if some are tried and refused, and 20 sculptures across an easier full map took from 20 to 45 s. Other clients are served meanwhile.

## The code
In src/, `crane` is the controller, and `job` is the route that it's following. `carry` has the rules for a list, which the controller follows as two jobs for each sculpture. `jog_lock` keeps a held jog from undoing a STOP or a snag. `clearance` and `rigging` have the rules for moving and lifting, over `hall` and `geometry`. `motion` shapes one leg and sets its speed, and `pendulum` simulates the swing. `planner`, `detour` and `jog` propose routes, and `sequencer` proposes lists, which the controller checks. `talk`, `protocol`, `status` and `replies` face the clients, `backlog` keeps track of the commands that are waiting on a connection, and `door` of the clients that are waiting to be accepted. Those two give each command its `stamp`.
