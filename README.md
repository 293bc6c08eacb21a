# downlink

Shares a space probe's transmission windows among its instruments' recorders. The old C module turns the observation plan into data volumes, and always sends from the fullest recorder. This command keeps the volumes, and uses network flow to look ahead across all the windows, so that the highest fill level is as low as it can be. Then it replays both plans.

## Running it
Building needs a C compiler. Keep the folder tmp/main.foreign beside the program.

    stet build
    tmp/main examples/flyby.json

```text
The new plan loses nothing.

Blocks to transmit
period  start   end  capacity  camera  radar
     2   1000  1600       300     300      0
     5   3000  4000      1000     800    200

Replay of the new plan
recorder  produced  sent  stored  lost  highest fill
camera        1100  1100       0     0         80.0%
radar          400   200     200     0         80.0%
(all)         1500  1300     200     0         80.0%

Replay of the old plan (fullest first)
recorder  produced  sent  stored  lost  highest fill
camera        1100   944      89    67        100.0%
radar          400   356      44     0         80.0%
(all)         1500  1300     133    67        100.0%
```

Time is cut into *periods* wherever an observation or a window starts or ends. They're numbered from 1, and those that can carry a block are listed. "Produced" includes what a recorder held at the start.

If every plan loses data, the first line names the first period that no plan gets through, as in `Loss cannot be avoided in period 4, from 2000 s to 3000 s.` The amounts are then those that lose the fewest blocks.

It exits with 0 if nothing is lost, 1 if loss can't be avoided, 2 for bad input, and 3 if the output can't be written.

## The observation plan
It's a JSON file like [examples/flyby.json](examples/flyby.json), or `-` for standard input. Times are in seconds, and rates in bits a second.

| Field | What it holds |
|-|-|
| `block_bits` | The size of a block. |
| `recorders` | Each has a `name`, a `capacity` in blocks, and optionally the blocks already `stored`. |
| `observations` | Each has its `recorder`'s name, a `start`, an `end` and a `rate`. |
| `windows` | Each has a `start`, an `end` and a `rate`. |

Numbers are whole, and at most 4,294,967,295. That's also the most blocks that a plan can produce in all, or a period can carry. A year's plan for 12 recorders, with two windows a day, takes up to about 2 seconds, and four years' about 25.

## What's proved, checked and tested
The proofs take the C module's volumes as given, and count whole blocks at the ends of periods (see [NOTES.md](NOTES.md)).

**Proved**
- The replay counts every block exactly once, as sent, stored or lost.
- It accepts a complete plan if, and only if, nothing is sent beyond a period's capacity, before it's recorded or after it's lost.

**Checked on every run.** Neither planner is proved. Both plans go through that replay, and the new one comes with a minimum cut as evidence. The command panics, and prints no plan, if a check fails. It's proved that if they pass:
- No plan loses fewer blocks than the new one, so it never loses more than the old one.
- If it loses nothing, no plan without loss has a lower highest fill level.
- If a period is named, every plan has lost a block by the end of it, and the new one loses none sooner.

**Only tested**
- That both planners always pass those checks. The new one is also compared with an exhaustive search on small plans.
- That the new plan leaves no window idle while there's data to send.
- The C module's volumes and its fullest-first rule, against models that count single bits and blocks.
- Reading the JSON, and printing the report.

## Where things are
- legacy/ is the old C module, and src/legacy.stet and src/legacy.c call it, in a sandbox.
- src/network.stet builds the flow network, and src/planner.stet searches with it.
- src/rules.stet defines what a plan does. src/replay.stet, src/bottleneck.stet and src/best_plan.stet are the checks.
