# Exhibition hall overhead crane

This program simulates a bridge crane that carries heavy sculptures across a hall full of booths, before an art fair opens. Planners connect to it over TCP, map the walls, the people and the sculptures, and say where each sculpture should go. The crane chooses a lifting height and a route, and times its moves so that the load ends up hanging still.

It's proved that the crane accepts only moves that keep the load and its swing allowance clear of what's mapped, that it brakes at a STOP, and that it never lifts too much or lets go in the air. The canceling of the swing, the finding of routes and the timing of commands on the network are only tested. [What's proved](#whats-proved) has the details. Read the [limits](#limits) before you rely on it.

## Map a hall and carry a sculpture
Build the server, and start it:

    stet build
    tmp/main --listen 127.0.0.1:9000

The hall is 60 m long, 40 m wide and 9 m high, and the crane lifts up to 5,000 kg. The hook starts at the top, in the middle. Lengths in commands are millimeters from a corner of the floor.

In another terminal, paste this into bash. It maps a wall that's 2.5 m high, a crew at work behind it, and a bull that weighs 900 kg. Then it has the bull carried 10 m, to the other side of them.

    exec 3<>/dev/tcp/127.0.0.1/9000
    echo 'OBSTACLE wall 34000 0 34100 40000 2500' >&3
    echo 'OCCUPIED crew 36000 18000 37000 21000' >&3
    echo 'SCULPTURE bull 30000 20000 600 1800 900' >&3
    echo 'CARRY bull 40000 20000' >&3
    head -n 4 <&3

Each command gets one reply:

    OK
    OK
    OK
    OK seconds=77.0 load=bull z=4500 route=35099,21901;37901,21901;40000,20000

The last one says that the job will take 77 seconds, and that the bull will travel with the hook 4.5 m up, over the wall and around the crew. The crane runs in real time, and refuses other moves as `busy` until it's done. So wait, and then ask where it is:

    sleep 80
    echo 'POLL' >&3
    head -n 1 <&3

It has set the bull down, and the empty hook rests on top of it:

    OK state=idle x=40000 y=20000 z=1800 sway_x=0 sway_y=0 clearance=0 nearest=bull load=(none) kg=0 halt=none

Any client that sends lines will do. For another hall, start the server with `--length` and `--width` (1000 to 1000000 mm), `--height` (2000 to 50000 mm) and `--capacity` (1 to 1000000 kg). It exits with 2 for a bad option, and with 1 for any other failure, such as a port that's in use.

## The protocol
A command is one line of words, and gets one line back, which is `OK …` or `ERR reason`. Commands are in capitals, and a line may end in CR LF or have extra spaces. Lengths are whole millimeters, from 0 to 1000000. A name has up to 64 letters, digits, `-` and `_`. A line has up to 256 bytes, or 5,120 for a CARRY or a PLAN.

A line that isn't a command gets `ERR bad_command` and closes the connection. Any other refusal changes nothing, except that a refused JOG still counts as held.

### Commands
| Command | What it does |
|-|-|
| `OBSTACLE name x1 y1 x2 y2 height` | Maps a wall or a booth, by two opposite corners. |
| `OCCUPIED name x1 y1 x2 y2` | Maps an area with people in it, which nothing passes over. The reply is `OK too_close` if the load, or the empty hook, is within 300 mm of it, or will be before it comes to rest. That's measured with no sway, and a slanting leg may warn 1 mm early. |
| `SCULPTURE name x y radius height kg` | Maps a sculpture that stands on the floor. It's an obstacle until it's lifted. Its radius is at most 25000, and mustn't reach outside the range of lengths. It weighs from 1 to 1000000 kg. |
| `REMAP …` | Followed by a whole OBSTACLE, OCCUPIED or SCULPTURE command, gives the thing of that name those numbers, in one step. It works while the crane is moving or snagged, and on a full map. People get `OK too_close` as for OCCUPIED. The load on the hook has to be set down first. |
| `REMOVE name` | Takes something off the map. |
| `CARRY name x y …` | Takes each of 1 to 20 different sculptures to its spot (see [Lists](#lists)). |
| `PLAN name x y …` | Gets the reply that CARRY would get, and changes nothing. |
| `GOTO x y` | Rises if it has to, and travels there. The reply has the hook's height, the time that it will take and the end of each leg, as in `OK z=8000 seconds=14.5 route=40000,20000`. |
| `LIFT name` | Lowers the hook, and lifts the sculpture 200 mm. The hook has to be within 100 mm of its center. |
| `LOWER` | Sets the load on the floor, and puts it back on the map. |
| `JOG +x` | Moves slowly along `+x`, `-x`, `+y`, `-y`, `+z` or `-z`. It lasts from 490 to 500 ms, so repeat it sooner than that to keep going. It stops short of anything in its way. |
| `STOP` | Stops the hoist at once, and the trolley in half a swing plus a second. |
| `SNAG kg` | Simulates something that pulls the hook down by up to 1000000 kg, or bears it up if `kg` is negative. `SNAG 0` frees it. |
| `RESET` | Lets the crane move again after a snag, if it was sent after that was last freed. Otherwise it gets `ERR snagged`. With no snag, it gets `OK`. |
| `POLL` | Reports on the crane. |

The crane brakes if something is mapped or remapped in its way. But a sculpture never blocks or brakes the empty hook on its way straight up, in a `JOG +z` or in the rise that begins a GOTO or a carry. So the hook can always leave a sculpture that was remapped around it. Obstacles and people still block it, and the travel after a rise has to be clear as usual.

### Polls
    OK state=traveling x=34867 y=21814 z=4500 sway_x=164 sway_y=61 clearance=387 nearest=wall load=bull kg=900 halt=none

- `state` is `idle`, `hoisting`, `traveling`, `settling` (waiting for a swing to die down), `braking` or `snagged`.
- `x`, `y` and `z` are where the hook would be with no sway, and `sway_x` and `sway_y` are how far the load's middle has swung from there. The load hangs in line with the rope, so its foot swings (rope + height) / (rope + height / 2) times as far, where rope is the hall's height less `z`.
- `clearance` is the distance from the load, or the empty hook, to `nearest`, which is a name, `(floor)` or `(wall)`. It goes by the sway of the load's middle, so a tall load's foot can be nearer than that.
- `load` is a name or `(none)`, and `kg` is what the load cell reads.
- `halt` says why the latest move was cut short: `stopped`, `jog_timeout`, `blocked` (something was mapped in its way), `snag`, `lift_refused` (the map changed while the hook came down, or a list's sculpture did) or `none`.
- From when a list is accepted until the crane is at rest, the poll ends with `carry=NAME left=N`, which are the current sculpture and how many come after it.

### Refusals
| `ERR` | Why |
|-|-|
| `blocked name` | The load would come within its 300 mm swing allowance of that thing, or travel less than 200 mm above it. |
| `out_of_reach` | The same for the hall's walls and floor, or the rope would be shorter than 1 m. |
| `no_route` | There's no way over or around. |
| `too_heavy`, `not_above`, `not_a_sculpture` | It can't be lifted. |
| `loaded`, `not_loaded` | The hook already has a load (for a list, one that isn't on it, and for a REMAP, the one that it names), or has none. |
| `busy`, `snagged` | The crane is still moving, or needs a RESET. |
| `stopped` | Jogging is locked by a STOP, or by the RESET of a snag. Of a JOG's refusals, only `snagged` comes before this. |
| `interrupted` | A STOP came, or may have come, after the move was sent, or the crane was moved while the route was being planned, or a list's sculpture was changed meanwhile. |
| `too_late` | A JOG waited 500 ms for its turn. |
| `name_taken`, `unknown_name`, `map_full` | The map holds 2,000 things, each with its own name. |
| `wrong_kind` | A REMAP can't turn an obstacle, an occupied area or a sculpture into one of the others. |
| `server_full` | There are too many connections. |
| `bad_command` | The line isn't a command, or a number or a name in it is out of range. |

### Lists
One carry goes as a GOTO to the sculpture's center, a LIFT, a GOTO to its spot and a LOWER would, with no pause between them. A sculpture that already stands exactly on its spot is dropped from the list, unchecked. A load that's on the hook goes first, from where it hangs. Next always comes the first one left that can be carried, with the hook and the map as the earlier carries will leave them, and no other order is tried. So after a halt, the same line finishes the job.

The reply has the time for the whole list, and then `load=NAME z=Z route=…` for each carry in order, which is its travel with the load. With nothing to carry it's `OK seconds=0.0`, and nothing changes. Unless everything can be carried, nothing moves, and the refusal is the first of these that applies. The last two name the sculpture, as in `ERR blocked plinth load=bull`.
1. `interrupted`, `snagged` or `busy`, as for GOTO, and then `loaded`.
2. `unknown_name`, `not_a_sculpture` or `too_heavy`, for the first name that has one.
3. What the first refused step would get, for the load on the hook, or else for the first one left once none can be carried.

A list is one move, so the crane is never idle between its steps, and other moves get `busy`. Any halt ends the whole list, and any load stays on the hook. Its routes are fixed when it's accepted:
- If something is mapped in the way of the rest of the current carry, including its spot, the crane brakes at once, with `halt=blocked`.
- A later carry is checked when its turn comes. If it isn't clear then, the list ends right there, with `halt=blocked`.
- A sculpture that's no longer mapped with the place, size and weight that it was planned for is never lifted. Earlier carries finish, and the list ends with `halt=lift_refused` by the time that the hook reaches it.
- `halt=none` speaks for what the crane did. A list doesn't check again on a sculpture that it has set down or dropped.

### The jog lock
After a STOP or a snag, the operator has to let go before jogging again. A jog is *held* while the latest JOG is less than 500 ms old, whoever sent it, in whatever direction, and even if it was refused. A STOP that arrives then locks jogging, and so does a RESET that ends a snag. Every JOG then gets `ERR stopped` and moves nothing. The lock ends once 500 ms pass with no JOG, and nothing else ends it. It doesn't affect GOTO, LIFT, LOWER or CARRY.

## Fine points of timing
**Commands wait their turn.** A client may send commands without waiting for replies, and they're carried out in order. So they wait while a GOTO, CARRY or PLAN before them is planned, though other clients are served meanwhile. A JOG's 500 ms count from when it arrived. Anyone's STOP ends all planning. One that's waiting behind its own client's command does so within about 10 ms, and then waits only for the other commands before it.

**A STOP counts against whatever came before it.** A move that reached the server before someone else's STOP is halted by that STOP, or gets `ERR interrupted`. Likewise a RESET that came before someone else freed the snag gets `ERR snagged`. A command has reached the server once its whole line is on the server's machine, even if its connection hasn't been accepted yet.

**Where the server can't tell which came first, it refuses,** so send the command again. On a quiet server, a client that has read its replies is never refused on that ground 100 ms or more after the STOP, or the freeing, was answered. It can take longer on a busy server, or for a client that's behind. Nothing is refused for following its own client's STOP or `SNAG 0`.

**A client may hang up at any time.** Every whole line that has reached the server is still carried out, in order, up to any bad line. A client that has read nothing for a minute, while the server waits to write, is cut off in the same way.

**A connection may be silent** between commands for 12 hours, whether or not it has sent one yet, and keeps its place even if the server is full. It's closed after that, or after a minute of silence in the middle of a line.

## Limits
**The crane and the map**
- A load within 300 mm of people can't back away, rise or be set down until their area is moved or removed.
- Only people get `too_close`. A wall that's mapped too late gets `OK`, and the braking hook may pass through it. Braking takes a few seconds, so the load can also enter an area that's mapped just ahead of it.
- Tilt isn't simulated, so a wide load's rim can dip by more than the 200 mm below it.
- A restart forgets the map, people too, and begins with an empty hook. No command reads the map back.
- There's no sign-in, so any client may drive the crane, or change another's things. Listen only where you trust every caller.
- A list can take minutes to plan on a hard map. On maps that were built to be hard, one sculpture took up to 14 s, and 20 took 232 s.

**Getting a STOP through.** Connect spotters before the crane moves, send STOP and JOG on connections of their own, and wait for a STOP's `OK`. These are the reasons:
- A blank line or a lower-case `stop` closes the connection, and stops nothing.
- A full server refuses newcomers with `ERR server_full`, even a spotter with a STOP. It has places for nearly three quarters as many connections as it may open files (`ulimit -Hn`), such as 704 for 1,024. It may have fewer if its memory is limited, and one address on the Internet gets only some of them. A client that died without hanging up holds its place for the 12 hours.
- The server doesn't see past the first 64 KB that are waiting on a connection. A STOP beyond those waits its turn. A JOG there isn't held, so the jog lock can end, or never begin, though the operator never let go.
- A STOP waits while its own client is behind on its replies, until that reads them, hangs up or is cut off.
- A move that was still on its way at a STOP, or held back on its client's machine, may count as sent after it. So may a RESET at a freeing.
- A client that hangs up loses its replies. It never learns that a command was refused, that people are `too_close`, or that the server was full and read nothing.
- A hang-up also loses a last line with no end of line, and whatever hadn't yet reached the server. A client's machine throws away what it has still to send if the socket is closed with replies unread, or a reply arrives after that. That can be the end of a large upload, a small write that it was holding back (turn on `TCP_NODELAY`), or a packet that the network lost. A server on a system other than Linux may drop unread input then too.

## What's proved
These hold for any order in which commands reach the controller, which is the part that drives the crane. It counts time in ticks of 10 ms. A load *has room* if, with no sway, it has 1 m of rope, its 300 mm swing allowance free on each side, and 200 mm below it while it travels or is jogged down. Sculptures don't count for an empty hook that's going straight up. `stet prove --list-claims` gives the exact claims.

- **Room.** In every move that's accepted, the load has room all the way. If something is then mapped in its way, the crane brakes, though it may not stop in time. The controller judges people too close just as OCCUPIED says.
- **Safe moves are accepted.** If the load has room for it, with 1 mm to spare on a slant, an idle crane that isn't snagged accepts a LOWER, a LIFT of a sculpture that's light enough and under the empty hook, a JOG that isn't late or locked, and a route whose planning no STOP or other move overtook.
- **Loads.** The hook never holds a sculpture whose mapped weight is over the capacity, and takes hold only on its center. A load is let go of only on the floor, and goes back on the map with its name, size and weight. A move that ends with `halt=none` has done its job.
- **The map.** Mapping, remapping or removing a thing changes no other, and no name is ever on the map twice. Otherwise the map changes only when a sculpture is lifted or set down.
- **Lists.** A list lifts a sculpture only if that's mapped as it was planned for, and will have room all the way to its spot. It moves nothing that isn't listed, and ends with `halt=none` only once it has set down each sculpture that wasn't on its spot. One that's refused changes nothing, and a PLAN never begins one.
- **Stopping.** The crane brakes at a STOP, and a jog brakes once no JOG has been carried out for 500 ms. Braking holds the hoist at once, and stops the trolley in half a swing plus a second, which is at most 8.1 s. Nothing puts that off or resumes the move, and an idle crane stays where it is until a move is accepted.
- **The jog lock** begins and ends just as described, for the JOGs that the controller is told of, and no jog runs while it's locked.
- **Snags.** A snag is suspected just when the load cell is off the load's weight by more than 5 kg plus 5%, or reads over the capacity. The crane then brakes, and the hook keeps its height until a RESET, which is refused while the cell still reads that way.
- **The swing's timing.** Each change of the trolley's speed is two pushes, half a swing apart to within a tick.
- **Late commands.** The server gives each command a *stamp*, which is its estimate of when that arrived. No move starts if a STOP has been carried out since its stamp, and no RESET ends a snag that was freed since its stamp.
- **Crashes.** The controller never panics in a tick, a JOG, a LIFT, a LOWER or a REMAP, or when it accepts a route. The rules for its other commands are proved for when they don't panic. That a list's legs and carries join up is checked on every call, and not proved.

## What's only tested
- The swing cancels, and the load's foot stays inside its allowance, for loads and halls of any height and with a swing left from before. An exact pendulum sways under 205 mm during a move, and under 5 mm after it.
- A move that isn't halted ends when its reply said, and a jog goes as far as there's room. The crane brakes only for cause, and not for a thing that's mapped behind it or remapped as it was.
- The planner finds a route when there is one, and that ends where it was asked to. It picks the quickest of up to eight tries, which may not be the quickest of all.
- A list's order, routes, time, refusals and halts are as described, and a PLAN gets a CARRY's reply.
- Lines are parsed and replies worded as described, `too_close` is passed on, a poll's numbers are right, and each command's change is kept, even when clients race.
- The stamps are right, and so are all the fine points of timing. A JOG counts as held while it waits, or if a STOP has overtaken it.

## The code
NOTES.md has the rules that must always hold. To check a change, run `stet prove --thorough`, and then `stet test --thorough --scripts`.

| In src/ | What's there |
|-|-|
| `crane` | The controller's state and claims. Its methods are in crane/, by topic. |
| `job`, `carry`, `jog_lock` | The route that's being followed, the rules for a list, and the jog lock. |
| `clearance`, `rigging` | The rules for moving and lifting, over `hall` and `geometry`. |
| `motion`, `pendulum` | How one leg is shaped, and the simulated swing. |
| `planner`, `detour`, `jog`, `sequencer` | They propose routes and lists, which the controller checks. `planning` runs the planner on another thread. |
| `talk` | One connection's loop. `protocol` reads a line, `commands` carries it out on the `shared_crane`, `wording` and `status` word the reply, and `replies` sends it. |
| `stamp` | How a command that waits is kept from undoing a STOP, with `door` and `backlog`. Read this before you change those, or `talk`. |

A module's tests are beside it. Those in src/scenes/ run the whole server on a simulated network and clock, and the scripts in test/ try the built server on real sockets.
