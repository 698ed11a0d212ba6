# Reviews

## Independent review, 7 January 2027

I read the code and its claims against the spec, and ran the built program with real sockets, shells
and terminals. Long nights were played through the watch's rules, in made-up time.

Nothing went wrong with a southern anchor, a name that doesn't resolve, closed or full output, a
stuck standard error, or a lost terminal. Nor did it with a track that was a link or a pipe, or was
locked, cut short, too large, removed or moved while in use.

### Bugs, worst first
All are fixed, and the commits have their causes.

| Input | The right answer | What it did |
|-|-|-|
| Start it from a script, press Ctrl-Z, and type a command. Or run it with `&` after `stty tostop` | It keeps watch (NOTES.md) | It was suspended, and no alarm sounded |
| The only working feed repeats three stale sentences with different times | The alarm for lost feeds (SPEC.md) | It took them for new fixes, and stayed quiet |
| The anchor is 6 m or more from `--anchor`, and she swings half way round in 20 minutes | No alarm (rule 6) | "dragging downwind" |
| Press Ctrl-D, and later press Enter during an alarm | It's silenced (README.md) | Enter did nothing for the rest of the night |
| `--gps1 127.0.0.1:10110 --gps2 localhost:10110` | Refused (README.md) | It started, with one receiver counted as two |

### For the owner to decide
I tried each of these and left it, since the spec doesn't settle it. Settings are the defaults.
The owner has since had 1, 3, 5 and 7 changed, as README.md now describes, and lets the rest stand.

**An alarm may not come, or may come late**
1. One receiver is dead, and the other gives one position with its clock running. Nothing sounds, and
   the report looks normal. It could count as lost after some minutes, but that would wake you for a
   receiver that holds its position whenever the boat is slow.
2. A receiver that's frozen, but flickers by 2 cm every two minutes, keeps its say on a drag. A drag
   at 1 m a minute was then left to the circle, at 19 m. "Frozen" could allow a small movement.
3. If the loudest command hangs without a sound, it's only started again each minute, and nothing is
   reported. The quieter ones could stand in, but the watch can't tell it from a long horn.
4. A drag at 0.2 m a minute is left to the circle, which took 97 minutes. So, at times, is one that
   begins in a wide swing (NOTES.md).
5. An HDG with no variation is taken as true, even with HDT on the same feed. With 25° of variation
   the wind was 25° out, of the 45° that a drag is allowed. HDT could be preferred.
6. If the watch is killed, or ended by Ctrl-\, nothing sounds. Only a second program could tell you.

**You may be woken for nothing**

7. A sounder that reads deeper than the chain is long, as one that has lost the bottom may, shrinks
   the circle to 25 m. The alarm came after 10 s. Such a depth could count as unknown, but an anchor
   that's really off the bottom would then get the widest circle.
8. A lone receiver that wanders 14 m sounds the drag alarm, as README.md says.
9. A wild fix among a receiver's first two can sound the alarm for lost feeds (NOTES.md). That took a
   lone, slow receiver and `--lost-after 5s`, and can only happen as the receiver starts.
10. The two receivers' count and each one's own both end a silence when they reach `--fixes`. With
    `--fixes 30`, an alarm that was silenced at once came back within 15 s. Rule 3 asks for that.

**Other**

11. An alarm command that ends with `&` can't be silenced, as README.md says, and another copy starts
    every second. Such a command could be refused.

## Second independent review, 7 January 2027

I read the code and its claims, and ran the built program in real time, with real sockets, shells and
a terminal. The shell was dash. I looked hardest at `test`, the orders, and how commands are stopped.

Nothing went wrong with a test during a silence, or one that met a drag, lost feeds or the end of a
silence. Nor did it with repeated tests, one of 300 commands, commands that fail or want the terminal,
odd and very long lines, orders across the 180th meridian, or a huge `--snooze`.

### Bugs, worst first
Neither is fixed yet.

1. **A command is killed before it can switch its horn off.**
   - Input: `--alarm ./horn.sh`, with this script. Put the boat outside the circle and press Enter, or
     type `test` and let its turn end.

         #!/bin/sh
         trap 'sleep 0.1; echo off >> relay; exit' TERM
         echo on >> relay; sleep 20 & wait; echo off >> relay

   - The right answer: `on`, then `off`. NOTES.md gives a command half a second to stop once it's asked.
   - What it did: only `on`, so a horn on a relay would go on sounding. The watch said `silenced`, or
     counted no failure. Ending the watch did the same. A Python script that writes `off` at once on
     SIGTERM got to do so in 2 turns of 20. With `exec` before the command, it did in all 20.
2. **A command that's run by `timeout` can't be silenced or stopped.**
   - Input: `--alarm 'timeout 20 ./horn'`, where `horn` keeps playing, and two more commands. Type
     `test`, or put the boat outside the circle and press Enter.
   - The right answer: it stops when its turn ends, and at any line (README.md). Only `&` is warned of.
   - What it did: it played over the second and third turns, and after `test over: 0 of 3 failed`. It
     also played on after `test stopped`, after `silenced for 300s`, and after the watch had exited.
     With `exec` before the command, it stopped.

### For the owner to decide
I tried each of these, and README.md or NOTES.md allows it. Settings are the defaults unless given.

**An alarm may not come, or may come late**

12. One odd fix starts a frozen receiver's time again. With `--frozen-after 1m` and the other dead, a
    wild fix of 18 m put the alarm off from 90 s to 174 s. A receiver that was frozen with five decimal
    places in GGA and three in RMC, and lost one GGA in 80, raised no alarm in the 400 s that I ran it.
13. A line that's meant to stop a test silences a real alarm that has just come, for all of `--snooze`.
    In the first turn both are the same command, so only the screen and the bell tell them apart.
    `test` typed during an alarm starts a silence too, despite rule 14. Both are in NOTES.md.
14. `0 of 3 failed` doesn't mean that anything played. I got it from `sleep 6; exit 1`, which is like a
    network horn that can't be reached, with `nosuch | cat` and `nosuch; sleep 1`.
15. A silence holds however far she goes. Silenced at 76 m and adrift at 1 m a second, she was nearly
    320 m out when "dragging downwind" sounded, four minutes later.
16. With the wind unknown, a drag at 3 m a minute inside the circle sounds nothing, and only the report
    says why. After `chain 55`, the same drag was found in nine minutes, and by the circle in five.
17. `drop` goes by one fix from each receiver. A lone receiver's wild fix put the anchor 19 m out, which
    is more than `--margin`, and the answer showed `boat 0.0 m`.

**You may be woken for nothing**

18. One wild fix can end a silence. She lay 70 m out, silenced, and a single fix at 55 m brought the
    alarm back 3 s later. Rules 2 and 3 pull apart here.
19. Reconnecting after 5 s of silence loses a slow receiver's fixes. Two that sent one every 6 s
    were counted as lost after 29 s, and still were at three minutes. A lone one that sent every 5 s
    lost 5 fixes of 36, and sounded the alarm with `--lost-after 10s`.
20. A sounder that's wrong, but just short of the chain's length, still shrinks the circle. Reading
    38 m on 40 m of chain, it sounded the alarm in 9 s.
