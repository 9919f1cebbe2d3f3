# Reviews
Bugs 1 to 3 have since been mended, and the owner has decided questions 1 and 8: the empty hook can always rise out of a sculpture, and a snag locks jogging.

## 2027-01-09, after REMAP (e592e64)
Everything here was seen on the built server, in the default hall unless it says otherwise. A *full map* is about 2,000 small things, such as `OBSTACLE t7 140 0 150 100 100`.

### Bugs
**1. A move that was sent before a STOP can start the crane after it.** The right answer is `ERR interrupted`, with the crane still, by rule 7 and README.md's "A move that was sent before someone else's STOP is refused when its turn comes". README.md's limits for a client that's far behind only cover its own STOP and JOG. There are two ways to see it.

- *Every time, with a client that's behind on its replies.* A's writes end in the middle of a line, as a buffered writer's do.
  1. A writes `PO`, and then `LL\nPO` a hundred times over in each write, 4 ms apart. It reads nothing, and goes on until the server stops reading (3,700 POLLs here).
  2. A writes `LL\nGOTO 32000 20000\n`.
  3. 2 s later, B sends `STOP` and gets `OK`.
  4. 2 s after that, A reads its replies.

  The GOTO got `OK z=8000 seconds=4.5 route=32000,20000`, and the crane went there, with `halt=none`. If A's writes end on whole lines, it gets `ERR interrupted`. Two more rules fail in the same way:
  - With `JOG -z` for the GOTO, the 4 s old JOG got `OK` and lowered the hook 49 mm after the STOP. It should be refused (rules 3 and 7).
  - With `RESET` for the GOTO, and `SNAG 100` and `SNAG 0` for the STOP, the RESET got `OK` and ended a snag that began after it was sent. It should get `ERR snagged` (rule 5).
- *Now and then on a busy server, though A and B send whole lines and read every reply.* On a full map, 16 other clients each keep sending 2,000 POLLs and reading the replies. A sends 10 POLLs in one write, reads the replies, and sends `GOTO 32000 20000`. 5 ms later, B sends `STOP` and gets `OK`.

  In 3 of 400 tries, the GOTO got `OK` and the crane set off after the STOP, with `halt=none`. The one that was left to run arrived. A LIFT did so in 17 of 276 tries, with the STOP up to 12 ms behind it. With 60 such clients the STOP could be 30 ms behind, and with two, half a millisecond. It never happened on a quiet server.

**2. A name that's in use gets `map_full` while a load is on the hook.** This one is minor. Map `SCULPTURE bull 30000 20000 600 1800 900` and 1,999 obstacles, `t0` to `t1998`. `OBSTACLE t7 0 0 1 1 1` gets `ERR name_taken`. After `LIFT bull` has finished, the same line gets `ERR map_full`. It should still get `name_taken`, as the ticket says of a name that's in use. A client that sends a REMAP on `name_taken` is told that there's no room instead.

### For the owner to decide
README.md or NOTES.md gives each of these, but each could hurt someone.
1. **Correcting a sculpture that was just set down can trap the hook.** README.md says to set a load down before remapping it. After that LOWER, remap the bull from 1800 to 2000 mm tall: it gets `OK`, and then `JOG +z`, GOTO, LIFT and CARRY are all refused. The way out is to map wrong numbers again or remove it, and then raise the hook. If its center is corrected by just 50 mm, `LIFT bull` gets `ERR blocked bull`, though the hook is within 100 mm. Should the empty hook always be able to rise?
2. **A load can't back away from people.** With a crew mapped 200 mm from a hanging load, a JOG away from them, a GOTO and a LOWER all get `ERR blocked crew`. If they can't leave, the only way out is to take them off the map.
3. **A wall that's mapped too late gets a plain `OK`.** One that was remapped 500 mm ahead of a traveling hook braked it, but the hook went through, and stopped 200 mm beyond. Only people get `too_close`.
4. **A restart forgets the people.** The next GOTO into their area is accepted, and no reply tells a client that the map is new.
5. **Any client can remap or remove another's crew,** with no sign-in.
6. **A STOP can be refused or late.** A full server gave a new spotter `ERR server_full` while the crane moved. A STOP behind 20,000 of its own client's POLLs waited 2.3 s on a full map. The history says that you accept both.

### Also tried, with no bug found
- **REMAP:** four clients remapping a crew on a full map while 1,590 GOTOs all found it, a sculpture made too heavy during its LIFT, and the load on the hook.
- **Routes:** about 4,000 PLANs on random maps, against a flood fill and a separate check of each leg.
- **Lists:** about 200 random ones in real time, with unchanged REMAPs all the while. Each got its PLAN's reply, and each that was accepted ended on time with its sculptures on their spots. That includes 90 that were stopped and sent again.
- **Input:** lines at and just over both limits, CR LF, signs, tabs, bad names, and a line cut short by a hang-up.
- **Load:** a STOP on its own connection was answered within 5 ms, with 100 routes being planned or 16 clients flooding the server.
- **Large maps,** in halls of up to 1 km. README.md's slowest route took about 3 s, but a PLAN of one sculpture took 14 s, past two rows of 990 small occupied areas and into a long dead end.

## 2027-01-09, a second look (f5e8660)
The code is the same, so the two bugs above are still open. This looked at hang-ups, real-time jogs and snags, odd halls, time limits and slow plans, all on the built server.

### Bugs
**3. A STOP is lost if its client hangs up right after sending it, and the move before it can still start.** That's what a program does if it sends STOP on Ctrl-C and exits. The right answer is a crane that stops or never starts, by rule 7 and README.md's "A STOP ends any planning". Each STOP here is a whole line, within the first 64 KB. README.md tells clients to read their replies, but says that otherwise a STOP "waits its turn", and not that it's dropped. There are two ways to see it.

- *The crane sets off after the STOP.* To make planning take 0.7 s, map `OBSTACLE part 54000 3000 54100 40000 9000`, and 1,980 occupied areas that are 20 mm square. Their low corners are at x = 3000 + 48 i, for i from 0 to 989, and y = 4000 or 36000.
  1. A sends `POLL`, and doesn't read the reply.
  2. 50 ms later, A sends `GOTO 55000 39000`.
  3. 100 ms after that, A sends `STOP` and closes its socket.

  In 19 of 20 tries the crane set off. The one that was left to run began 0.7 s after the STOP, and arrived 89 s later with `halt=none`. A CARRY on another slow map began in 6 of 6 tries, and in 4 of 6 if A waited 5 ms before closing. The crane stayed still every time if A had read the POLL's reply, or waited 50 ms.
- *A moving crane doesn't stop,* even on an empty map. B sends `GOTO 50000 20000`. A sends one of these in one write, and closes its socket:
  - `POLL\nPLAN a 1 1\nPLAN a 1 1\nSTOP\n`. The STOP was lost in 17 of 20 tries, and the crane that was left to run arrived with `halt=none`.
  - `POLL\nGOTO 1000 1000\nSTOP\n`, with one earlier reply unread: 17 of 20.
  - 300 lines like `OCCUPIED crew7 1000 1000 2000 2000`, and then `STOP`: 18 of 20.

  A STOP that was alone, or behind just a POLL or a JOG, always worked.

Other commands are lost in the same way. Of 500 such OCCUPIED lines, written at once by a client that then closed, only 224 were mapped.

### For the owner to decide
These follow the six above. README.md or NOTES.md allows each.

7. **A slip at the keyboard disconnects a spotter.** A blank line, or `stop` in lower case, closes the connection, and the crane goes on. So it did for `\nSTOP\n`, in 20 of 20 tries. Should a blank line be ignored?
8. **A RESET restarts a jog that's still held.** A held `JOG -z` through a snag. B sent `SNAG 0` and `RESET`, and the hoist went on down at A's next JOG, while B could still be at the load. Should a snag lock jogging, as a STOP does?
9. **A wide load's tilt isn't allowed for.** With `--height 4000`, map `SCULPTURE disc 30000 20000 3000 500 900` and `OBSTACLE booth 33300 0 50000 40000 2300`, and send `LIFT disc` and `GOTO 37000 20000`. Over the booth, a poll had `z=3000`, `sway_x=104` and `clearance=200`. If the load hangs in line with the rope, as README.md says, its rim dips about 250 mm then, and hits the booth. That's worked out by hand, since the simulation has no tilt.
10. **A list can take minutes to plan,** on a map that's built to be hard. On bug 3's map, with eight overlapping barriers from 6.3 to 7 m tall behind the partition, one sculpture took 11 s, and 20 took 232 s. Both got their replies. README.md's slowest list took 45 s.

### Also tried, with no bug found
- **Real time:** 40 servers for 200 s each, in halls from 2 to 50 m high, with loads from 0 to 48.8 m tall, and random jogs, GOTOs, STOPs, snags and LOWERs. In about 420,000 polls, `clearance` and `nearest` matched a separate model, the load kept its allowance, and its foot swung at most 219 mm. Jogs timed out, snags held the hoist until a RESET, and GOTOs arrived on time.
- **Silence:** a line typed over 90 s, a minute's stall in the middle of one, and a STOP after 95 s of silence, or behind 900 unread replies.
- **A full server** kept a silent spotter, and a client whose first command was still being planned. It took a newcomer once others had left.
- **Others:** a half-closed connection, a bad line in the middle of a large upload, a GOTO beside 16 slow PLANs whose clients had hung up (0.6 s), SIGTERM during a move, and options out of range.
