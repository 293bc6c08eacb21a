# Reviews

## 2027-01-08, at 3a9a1b6
**No bug found.** One known gap can lose data without warning, and needs the owner's decision.

### What was tried
- About 100,000 random plans, with up to 20 recorders, shared priorities, touching windows, zero rates and 32-bit numbers. A separate replay agreed with the amounts, the new plan's replay, the losses and the commands, at the ends of periods. The ticket's layout was used wherever it broke no rule. On the small plans, separate models also agreed with the old plan, each priority's loss, the period that's named and the lowest highest fill. Nothing panicked.
- About 2,700 years for 12 recorders, with seasonal links, blackouts, bursts of data and weekly to unbroken contact. They took up to 0.4 s with one priority, and 3.4 s with nine. Ten years took up to 5 s and 47 s, with four running at once. 1,000 recorders for a day took up to 7 s, and 525,600 observations took 23 s and 3.8 GB.
- Input that's empty, cut short, doubled, linked or piped, the report as input, repeated and unknown fields, odd numbers and names, no recorders, and an output that's full or closed.

### For the owner to decide
**1. The playback commands can lose blocks when the report says "The new plan loses nothing."** This is NOTES.md's second open question: commands are only judged at the ends of periods.

```json
{"block_bits": 8, "recorders": [{"name": "a", "capacity": 20}],
 "observations": [{"recorder": "a", "start": 10, "end": 110, "rate": 8}],
 "windows": [{"start": 0, "end": 200, "rate": 80}]}
```

- This exits with 0, and gives a highest fill of 0.0%. Its one command sends 100 blocks from 100 s to 110 s. By 100 s, 90 blocks have reached a recorder that holds 20, so **70 of the 100 are lost**. A short command every ten seconds would lose none.
- Move the observation to 0 s to 100 s, and the command is from 0 s to 10 s, when 90 of its blocks aren't recorded yet. Unless the probe waits for them, 70 are lost again.
- It also happens with no pause, while a recorder waits its turn. Give `a` 900 of 1,000 blocks and `b` 80 of 100, and let `b` record at 8 bits a second, all through a window from 0 s to 100 s at 80. The report shows no loss, but `b` isn't served until 82.7 s, and loses 62.

A probe that can wait for a block would only cure the second case. Of 923 drawn 14-day plans with one or two windows a day and no reported loss, 9 lost over 100 blocks when their commands were carried out on the clock. The worst lost 0.4% of its data. Should commands have to hold at every moment, or the report warn when they don't?

**2. "Loss cannot be avoided" can come just from where time is cut.** The owner has settled that a block never straddles two periods, but playback commands now do, so that may be worth another look. Take 80-bit blocks, a full recorder that holds one, a window from 0 s to 10 s and an observation from 10 s to 20 s, both at 8 bits a second. Nothing is lost. Add an observation with a rate of 0 from 0 s to 5 s, and nothing is sent, and loss is called unavoidable, though the same command would still avoid it. A cut costs at most one block.

**3. Different names can look the same in a command.** Any name is allowed, as the owner settled, but a command has only the name to say which recorder it means. `"cam"` and `" cam"` print alike there, and so do `"a\tb"` and `"a\nb"`. A blank name leaves the column empty.

## 2027-01-08, at 4e3c756
**One bug found.** This review looked where the one above didn't.

### Bug: rearranging a window loses blocks that the ticket's layout would keep
Run this with `--playback`.

```json
{"block_bits": 8,
 "recorders": [{"name": "a", "capacity": 100, "stored": 100, "priority": 1},
               {"name": "b", "capacity": 60, "stored": 50, "priority": 2},
               {"name": "c", "capacity": 10000, "stored": 100, "priority": 9}],
 "observations": [{"recorder": "c", "start": 0, "end": 10, "rate": 80},
                  {"recorder": "b", "start": 10, "end": 30, "rate": 40}],
 "windows": [{"start": 0, "end": 30, "rate": 80}]}
```

**The right answer** loses nothing. The playback ticket asks for the most important recorder first: `a` from 0 s, `b` from 10 s and `c` from 20 s, with 100 blocks each. At no moment does that overflow a recorder, or send a block that isn't recorded. Its only cost is that `c` reaches 2%, where the report gives 1%. The order `c`, `b`, `a` loses nothing either, and keeps every printed fill too, as NOTES.md's rule 11 asks.

**The program** says "The new plan loses nothing.", exits with 0, and prints:

```text
window   start     end  recorder  blocks
     1   0.000  10.000         c     100
     1  10.000  20.000         a     100
     1  20.000  30.000         b     100
```

`b` holds 50 of its 60 blocks at 10 s, and records 50 more before its turn. So **40 blocks of priority 2 are lost, to keep priority 9 at 1% in place of 2%.**

The loss is inside a period, which is the gap in the first review's item 1. It's counted as a bug because here the table that the owner asked for is safe, and the program replaces it with one that isn't. It seems rare: this plan was built by hand. Of about 110,000 small drawn plans with one window, about 4,900 were rearranged although the ticket's layout was safe at every moment, and none of those lost a block.

### What else was tried, with nothing found
- About 93,000 plans built backward from a known schedule, some then nudged, with up to 40 recorders, many ties and no slack. None panicked, left the link idle while a block was stored, or did worse than its known schedule. A separate replay agreed with `By priority` and the period of the first loss.
- On 6,000 of those, with 5 to 14 recorders, a separate minimum-cost flow agreed on all three aims. On 21,000 others, shuffling the lists, or moving the times up to the 32-bit limit, changed no priority's loss or fill.
- 987 years for 12 recorders, with nested, identical, unbroken, rising or falling observations, and very unequal capacities. They took up to 1.8 s, and `--playback` added at most 0.2 s. A year for 60 recorders took 4 s with one priority, and 39 s with nine.
- Killing the C module's process (exit 101, and no report), pausing it for 70 s, ending the program while it's busy, overwriting the plan during a run, and a slow reader of the output.
- Odd options and file names, a named pipe, a byte-order mark, CRLF, UTF-16, an empty environment, and running the program through a link or without its folder of C code.

### For the owner to decide
**1. A recorder that's always recording can undo most of the gathering.** This is NOTES.md's first open question. 600 drawn 14-day plans each had a daily eight-hour window, 2 to 11 instruments, and housekeeping at priority 1 that records 200 bits a second throughout. In 89% of the windows, some recorder had several rows. There were 2.5 times as many commands as one for each recorder and window, and at worst 421 in place of 133. Every plan had more commands than rows of amounts. Is that many acceptable?

**2. On a fast link, several commands can have the same printed start.** Take 8,000-bit blocks, recorders that hold 1, 1 and 1,000, and a window from 0 s at 20,000,000 bits a second. All three rows start at `0.000`, and two end there. That's the rounding that the ticket asks for, but only the order of the rows then keeps them apart.
