# Reviews

## Independent review, 7 January 2027

I read the code and its claims against the spec, and ran the built program with real sockets, shells
and terminals. Long nights were played through the watch's rules, in made-up time.

Nothing went wrong with a southern anchor, a name that doesn't resolve, closed or full output, a
stuck standard error, or a lost terminal. Nor did it with a track that was a link or a pipe, or was
locked, cut short, too large, removed or moved while in use.

### Bugs, worst first
All are fixed, and the commits have their causes.

| Input | The right answer | What it did |
|-|-|-|
| Start it from a script, press Ctrl-Z, and type a command. Or run it with `&` after `stty tostop` | It keeps watch (NOTES.md) | It was suspended, and no alarm sounded |
| The only working feed repeats three stale sentences with different times | The alarm for lost feeds (SPEC.md) | It took them for new fixes, and stayed quiet |
| The anchor is 6 m or more from `--anchor`, and she swings half way round in 20 minutes | No alarm (rule 6) | "dragging downwind" |
| Press Ctrl-D, and later press Enter during an alarm | It's silenced (README.md) | Enter did nothing for the rest of the night |
| `--gps1 127.0.0.1:10110 --gps2 localhost:10110` | Refused (README.md) | It started, with one receiver counted as two |

### For the owner to decide
I tried each of these and left it, since the spec doesn't settle it. Settings are the defaults.
The owner has since had 1, 3, 5 and 7 changed, as README.md now describes, and lets the rest stand.

**An alarm may not come, or may come late**
1. One receiver is dead, and the other gives one position with its clock running. Nothing sounds, and
   the report looks normal. It could count as lost after some minutes, but that would wake you for a
   receiver that holds its position whenever the boat is slow.
2. A receiver that's frozen, but flickers by 2 cm every two minutes, keeps its say on a drag. A drag
   at 1 m a minute was then left to the circle, at 19 m. "Frozen" could allow a small movement.
3. If the loudest command hangs without a sound, it's only started again each minute, and nothing is
   reported. The quieter ones could stand in, but the watch can't tell it from a long horn.
4. A drag at 0.2 m a minute is left to the circle, which took 97 minutes. So, at times, is one that
   begins in a wide swing (NOTES.md).
5. An HDG with no variation is taken as true, even with HDT on the same feed. With 25° of variation
   the wind was 25° out, of the 45° that a drag is allowed. HDT could be preferred.
6. If the watch is killed, or ended by Ctrl-\, nothing sounds. Only a second program could tell you.

**You may be woken for nothing**

7. A sounder that reads deeper than the chain is long, as one that has lost the bottom may, shrinks
   the circle to 25 m. The alarm came after 10 s. Such a depth could count as unknown, but an anchor
   that's really off the bottom would then get the widest circle.
8. A lone receiver that wanders 14 m sounds the drag alarm, as README.md says.
9. A wild fix among a receiver's first two can sound the alarm for lost feeds (NOTES.md). That took a
   lone, slow receiver and `--lost-after 5s`, and can only happen as the receiver starts.
10. The two receivers' count and each one's own both end a silence when they reach `--fixes`. With
    `--fixes 30`, an alarm that was silenced at once came back within 15 s. Rule 3 asks for that.

**Other**

11. An alarm command that ends with `&` can't be silenced, as README.md says, and another copy starts
    every second. Such a command could be refused.
