# Reviews

## 2027-01-08, at 3a9a1b6
**No bug found.** One known gap can lose data without warning, and needs the owner's decision.

### What was tried
- About 100,000 random plans, with up to 20 recorders, shared priorities, touching windows, zero rates and 32-bit numbers. A separate replay agreed with the amounts, the new plan's replay, the losses and the commands, at the ends of periods. The ticket's layout was used wherever it broke no rule. On the small plans, separate models also agreed with the old plan, each priority's loss, the period that's named and the lowest highest fill. Nothing panicked.
- About 2,700 years for 12 recorders, with seasonal links, blackouts, bursts of data and weekly to unbroken contact. They took up to 0.4 s with one priority, and 3.4 s with nine. Ten years took up to 5 s and 47 s, with four running at once. 1,000 recorders for a day took up to 7 s, and 525,600 observations took 23 s and 3.8 GB.
- Input that's empty, cut short, doubled, linked or piped, the report as input, repeated and unknown fields, odd numbers and names, no recorders, and an output that's full or closed.

### For the owner to decide
**1. The playback commands can lose blocks when the report says "The new plan loses nothing."** This is NOTES.md's second open question: commands are only judged at the ends of periods.

```json
{"block_bits": 8, "recorders": [{"name": "a", "capacity": 20}],
 "observations": [{"recorder": "a", "start": 10, "end": 110, "rate": 8}],
 "windows": [{"start": 0, "end": 200, "rate": 80}]}
```

- This exits with 0, and gives a highest fill of 0.0%. Its one command sends 100 blocks from 100 s to 110 s. By 100 s, 90 blocks have reached a recorder that holds 20, so **70 of the 100 are lost**. A short command every ten seconds would lose none.
- Move the observation to 0 s to 100 s, and the command is from 0 s to 10 s, when 90 of its blocks aren't recorded yet. Unless the probe waits for them, 70 are lost again.
- It also happens with no pause, while a recorder waits its turn. Give `a` 900 of 1,000 blocks and `b` 80 of 100, and let `b` record at 8 bits a second, all through a window from 0 s to 100 s at 80. The report shows no loss, but `b` isn't served until 82.7 s, and loses 62.

A probe that can wait for a block would only cure the second case. Of 923 drawn 14-day plans with one or two windows a day and no reported loss, 9 lost over 100 blocks when their commands were carried out on the clock. The worst lost 0.4% of its data. Should commands have to hold at every moment, or the report warn when they don't?

**2. "Loss cannot be avoided" can come just from where time is cut.** The owner has settled that a block never straddles two periods, but playback commands now do, so that may be worth another look. Take 80-bit blocks, a full recorder that holds one, a window from 0 s to 10 s and an observation from 10 s to 20 s, both at 8 bits a second. Nothing is lost. Add an observation with a rate of 0 from 0 s to 5 s, and nothing is sent, and loss is called unavoidable, though the same command would still avoid it. A cut costs at most one block.

**3. Different names can look the same in a command.** Any name is allowed, as the owner settled, but a command has only the name to say which recorder it means. `"cam"` and `" cam"` print alike there, and so do `"a\tb"` and `"a\nb"`. A blank name leaves the column empty.
