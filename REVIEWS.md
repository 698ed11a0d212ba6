# Reviews

## Independent review, 7 January 2027

I read the code and its claims against the spec, and ran the built program with real sockets, shells
and terminals. Long nights were played through the watch's rules, in made-up time.

Nothing went wrong with a southern anchor, a name that doesn't resolve, closed or full output, a
stuck standard error, or a lost terminal. Nor did it with a track that was a link or a pipe, or was
locked, cut short, too large, removed or moved while in use.

### Bugs, worst first
All are fixed, and the commits have their causes.

| Input | The right answer | What it did |
|-|-|-|
| Start it from a script, press Ctrl-Z, and type a command. Or run it with `&` after `stty tostop` | It keeps watch (NOTES.md) | It was suspended, and no alarm sounded |
| The only working feed repeats three stale sentences with different times | The alarm for lost feeds (SPEC.md) | It took them for new fixes, and stayed quiet |
| The anchor is 6 m or more from `--anchor`, and she swings half way round in 20 minutes | No alarm (rule 6) | "dragging downwind" |
| Press Ctrl-D, and later press Enter during an alarm | It's silenced (README.md) | Enter did nothing for the rest of the night |
| `--gps1 127.0.0.1:10110 --gps2 localhost:10110` | Refused (README.md) | It started, with one receiver counted as two |

### For the owner to decide
I tried each of these and left it, since the spec doesn't settle it. Settings are the defaults.
The owner has since had 1, 3, 5 and 7 changed, as README.md now describes, and lets the rest stand.

**An alarm may not come, or may come late**
1. One receiver is dead, and the other gives one position with its clock running. Nothing sounds, and
   the report looks normal. It could count as lost after some minutes, but that would wake you for a
   receiver that holds its position whenever the boat is slow.
2. A receiver that's frozen, but flickers by 2 cm every two minutes, keeps its say on a drag. A drag
   at 1 m a minute was then left to the circle, at 19 m. "Frozen" could allow a small movement.
3. If the loudest command hangs without a sound, it's only started again each minute, and nothing is
   reported. The quieter ones could stand in, but the watch can't tell it from a long horn.
4. A drag at 0.2 m a minute is left to the circle, which took 97 minutes. So, at times, is one that
   begins in a wide swing (NOTES.md).
5. An HDG with no variation is taken as true, even with HDT on the same feed. With 25° of variation
   the wind was 25° out, of the 45° that a drag is allowed. HDT could be preferred.
6. If the watch is killed, or ended by Ctrl-\, nothing sounds. Only a second program could tell you.

**You may be woken for nothing**

7. A sounder that reads deeper than the chain is long, as one that has lost the bottom may, shrinks
   the circle to 25 m. The alarm came after 10 s. Such a depth could count as unknown, but an anchor
   that's really off the bottom would then get the widest circle.
8. A lone receiver that wanders 14 m sounds the drag alarm, as README.md says.
9. A wild fix among a receiver's first two can sound the alarm for lost feeds (NOTES.md). That took a
   lone, slow receiver and `--lost-after 5s`, and can only happen as the receiver starts.
10. The two receivers' count and each one's own both end a silence when they reach `--fixes`. With
    `--fixes 30`, an alarm that was silenced at once came back within 15 s. Rule 3 asks for that.

**Other**

11. An alarm command that ends with `&` can't be silenced, as README.md says, and another copy starts
    every second. Such a command could be refused.

## Second independent review, 7 January 2027

I read the code and its claims, and ran the built program in real time, with real sockets, shells and
a terminal. The shell was dash. I looked hardest at `test`, the orders, and how commands are stopped.

Nothing went wrong with a test during a silence, or one that met a drag, lost feeds or the end of a
silence. Nor did it with repeated tests, one of 300 commands, commands that fail or want the terminal,
odd and very long lines, orders across the 180th meridian, or a huge `--snooze`.

### Bugs, worst first
Both are fixed, and the commits have their causes.

1. **A command is killed before it can switch its horn off.**
   - Input: `--alarm ./horn.sh`, with this script. Put the boat outside the circle and press Enter, or
     type `test` and let its turn end.

         #!/bin/sh
         trap 'sleep 0.1; echo off >> relay; exit' TERM
         echo on >> relay; sleep 20 & wait; echo off >> relay

   - The right answer: `on`, then `off`. NOTES.md gives a command half a second to stop once it's asked.
   - What it did: only `on`, so a horn on a relay would go on sounding. The watch said `silenced`, or
     counted no failure. Ending the watch did the same. A Python script that writes `off` at once on
     SIGTERM got to do so in 2 turns of 20. With `exec` before the command, it did in all 20.
2. **A command that's run by `timeout` can't be silenced or stopped.**
   - Input: `--alarm 'timeout 20 ./horn'`, where `horn` keeps playing, and two more commands. Type
     `test`, or put the boat outside the circle and press Enter.
   - The right answer: it stops when its turn ends, and at any line (README.md). Only `&` is warned of.
   - What it did: it played over the second and third turns, and after `test over: 0 of 3 failed`. It
     also played on after `test stopped`, after `silenced for 300s`, and after the watch had exited.
     With `exec` before the command, it stopped.

### For the owner to decide
I tried each of these, and README.md or NOTES.md allows it. Settings are the defaults unless given.
The owner has since had 19 changed, and lets the rest stand.

**An alarm may not come, or may come late**

12. One odd fix starts a frozen receiver's time again. With `--frozen-after 1m` and the other dead, a
    wild fix of 18 m put the alarm off from 90 s to 174 s. A receiver that was frozen with five decimal
    places in GGA and three in RMC, and lost one GGA in 80, raised no alarm in the 400 s that I ran it.
13. A line that's meant to stop a test silences a real alarm that has just come, for all of `--snooze`.
    In the first turn both are the same command, so only the screen and the bell tell them apart.
    `test` typed during an alarm starts a silence too, despite rule 14. Both are in NOTES.md.
14. `0 of 3 failed` doesn't mean that anything played. I got it from `sleep 6; exit 1`, which is like a
    network horn that can't be reached, with `nosuch | cat` and `nosuch; sleep 1`.
15. A silence holds however far she goes. Silenced at 76 m and adrift at 1 m a second, she was nearly
    320 m out when "dragging downwind" sounded, four minutes later.
16. With the wind unknown, a drag at 3 m a minute inside the circle sounds nothing, and only the report
    says why. After `chain 55`, the same drag was found in nine minutes, and by the circle in five.
17. `drop` goes by one fix from each receiver. A lone receiver's wild fix put the anchor 19 m out, which
    is more than `--margin`, and the answer showed `boat 0.0 m`.

**You may be woken for nothing**

18. One wild fix can end a silence. She lay 70 m out, silenced, and a single fix at 55 m brought the
    alarm back 3 s later. Rules 2 and 3 pull apart here.
19. Reconnecting after 5 s of silence loses a slow receiver's fixes. Two that sent one every 6 s
    were counted as lost after 29 s, and still were at three minutes. A lone one that sent every 5 s
    lost 5 fixes of 36, and sounded the alarm with `--lost-after 10s`.
20. A sounder that's wrong, but just short of the chain's length, still shrinks the circle. Reading
    38 m on 40 m of chain, it sounded the alarm in 9 s.

## Third independent review, 7 January 2027

I ran the released program in real time, with real sockets, for up to 15 minutes a case. I looked where
the second review didn't: at what the instruments send, at swings and drags, and at restarts. Unless
a case says otherwise, settings are the defaults, and she's on 40 m of chain in 6 m of water, with
20 knots from 180°. She lies 49 m north of the anchor, and yaws 2 m each way once a minute.

Nothing went wrong with ten fixes a second across midnight, binary noise between sentences, a drag
seen by a coarse receiver or in a wind from MWV and HDG, extreme options, a closed standard input,
the commands' environment, or two watches on one track. A flood of 160,000 fixes was all saved, in
14 MB of memory. Flapping feeds and failing commands leaked no descriptors or processes.

### Bugs, worst first
All are fixed, and the commits have their causes.

1. **A feed that replays old fixes can pass for a live one, and no alarm comes.**
   - Input: gps2 is dead. gps1 sends five GGAs a second, and plays the same two minutes of them over
     and over, byte for byte.
   - The right answer: the alarm for lost feeds, 30 s into the first replay (rule 1). It does come,
     at 150 s, if there's one GGA a second.
   - What it did: nothing sounded in 15 minutes, and every report said `gps1 49.0 m`. Nothing did
     with two fixes a second either, or with one a second as a GGA to five decimal places and an RMC
     to four. A loop of 90 s was missed too, but one of 61 s was caught.
   - It also hides a drag. With gps2 alive and showing one at 3 m a minute, only the circle sounded,
     at 374 s. With one GGA a second, "dragging downwind" came at 293 s.
2. **A receiver that jumps between two places is believed in both, however far apart they are.**
   - Input: gps2 is dead. gps1's clock runs, and each second it gives, by turns, exactly 49 m and
     exactly 5,000 m north of the anchor.
   - The right answer: an alarm. SPEC.md rejects impossible jumps, and NOTES.md counts a receiver that
     "only jumps about" as lost. Its rule on credible fixes allows these, so the two rules conflict.
     With three places by turns, the alarm came at 29 s.
   - What it did: nothing sounded in 12 minutes. The track had 359 fixes `inside`, 358 `outside` and
     2 `doubted`. When the second place was the real boat, adrift at 1 m a second, nothing sounded
     until "dragging downwind" at 290 m.
3. **One receiver can still be given twice.**
   - Input: `--gps1 127.0.0.1:10110 --gps2 0.0.0.0:10110 --fixes 2`, and one wild fix at 67 m. A
     server often shows its address in the second form.
   - The right answer: refused, as `localhost` is (README.md), and no alarm for one wild fix (SPEC.md).
   - What it did: it reported two working receivers, and that fix sounded "outside the circle".

### For the owner to decide
I tried each of these, and README.md or NOTES.md allows it or doesn't say.
The owner has since had the DPT offset in 31 changed, and lets the rest stand.

**An alarm may not come, or may come late**

21. Commands that fail slowly leave long silences. With a chime and then two of `sleep 50; exit 1`,
    like network horns that time out, no command made a sound for 131 s. After that there was one
    chime in 101 s. Only a command that lasts a whole minute gets stand-ins alongside it (rule 10).
22. If a receiver's feed has two sources of position, as a multiplexer's may, the first in each
    second hides the other. With gps2 dead, and a frozen GLL ahead of each live GGA, she drifted to
    660 m before anything sounded. That was the alarm for lost feeds, at 631 s.
23. A forgiven fix counts however late it comes, so it can nearly double `--lost-after`. One cached
    sentence, 26 s into an outage, put the alarm at 55 s. A wild fix and then its echo put it at 81 s.
24. A restart forgets the orders. Started with `--chain 80` and shortened by `chain 40`, the same
    command line brought back a circle of 104.7 m for one of 64.4 m.
25. A feed that falls behind counts as live. With a lone receiver's fixes arriving at half speed,
    "outside the circle" came 220 s late, and no report showed the lag.
26. In under 8 knots, as on a strong tide or with a fouled anemometer, a drag is left to the circle.
    The report warns of that for an unknown wind, but not for this.

**You may be woken for nothing**

27. A rising wind looks like a drag if the anchor is just 3 m downwind of its mark. She stretched her
    chain by 12 m as it rose from 9 to 30 knots, and the alarm sounded. With an exact mark it didn't.
    `--margin` is for errors in `--anchor`, but gives no room here.
28. On a short chain, a plain swing can still sound the drag alarm (rule 6). That took `--chain 15`,
    an anchor 15 m north-west of its mark, and a swing from 080° to 030° in four minutes, 23 m out.
29. Starting the watch gives her no time to fall back, as an order does. Going from 36 m to 49 m in
    the first five minutes sounded the drag alarm.
30. Two ports that carry the same receiver count each of its fixes twice, as in bug 3.

**Other**

31. A multiplexer that takes one client serves only one of the feeds that share it. Sentences that end
    in CR alone aren't read. Nor is a DBT in feet alone, or an MWD with no true direction or no knots.
    The report shows all of those. A DPT offset of `+1.5` is dropped without a word, for its sign.
32. If standard input is a named pipe, only its first writer is heard. A later `echo > pipe` seemed to
    work, but didn't silence the alarm.
