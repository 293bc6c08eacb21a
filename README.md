# downlink

This command plans what a space probe sends to Earth. Each of the probe's instruments fills its own recorder with blocks of data, and contact with Earth comes only in short windows. A recorder that isn't emptied in time loses blocks.

An old C module always sends from the fullest recorder. This command looks ahead across all the windows, using network flow, so that the recorders stay as far from full as they can, and any loss falls on the least important data. It prints how much to send from each recorder, and replays the old plan and the new one so that you can compare them. It can also print timed commands for the probe.

## Running it
Build it with `stet build`, which needs a C compiler. That writes the program to tmp/main. If you move it, keep the folder tmp/main.foreign beside it.

The input is an observation plan, such as [examples/flyby.json](examples/flyby.json). The radar records first, and the camera takes its pictures between the two windows.

```json
{
  "block_bits": 8000,
  "recorders": [
    {"name": "camera", "capacity": 1000, "stored": 300},
    {"name": "radar", "capacity": 500, "stored": 200}
  ],
  "observations": [
    {"recorder": "radar", "start": 0, "end": 1000, "rate": 1600},
    {"recorder": "camera", "start": 2000, "end": 3000, "rate": 6400}
  ],
  "windows": [
    {"start": 1000, "end": 1600, "rate": 4000},
    {"start": 3000, "end": 4000, "rate": 8000}
  ]
}
```

Run it from the top of the project.

    stet build
    tmp/main examples/flyby.json

```text
The new plan loses nothing.

Blocks to transmit
period  start   end  capacity  camera  radar
     2   1000  1600       300     300      0
     5   3000  4000      1000     800    200

Replay of the new plan
recorder  produced  sent  stored  lost  highest fill
camera        1100  1100       0     0         80.0%
radar          400   200     200     0         80.0%
(all)         1500  1300     200     0         80.0%

Replay of the old plan (fullest first)
recorder  produced  sent  stored  lost  highest fill
camera        1100   944      89    67        100.0%
radar          400   356      44     0         80.0%
(all)         1500  1300     133    67        100.0%
```

The new plan gives all of the first window to the camera, to make room for its pictures. The old rule gives most of it to the radar, which is fuller then, and loses 67 blocks.

## The observation plan
The plan is a JSON file, and the name `-` reads it from standard input. Times are in seconds, and rates are in bits a second.

| Field | What it holds |
|-|-|
| `block_bits` | This is the size of a block, in bits. |
| `recorders` | Each has a `name` and a `capacity` in blocks. It may give the blocks that are already `stored`, and a `priority` from 1 (most important) to 9. Without those it starts empty, and has priority 5. |
| `observations` | Each says that the `recorder` with that name records from `start` to `end`, at a `rate`. |
| `windows` | Each says that the probe can send from `start` to `end`, at a `rate`. |

Numbers are whole, and at most 4,294,967,295. That's also the most blocks that a plan can produce in all, or that one period of the report can carry.

A plan is refused if a recorder's name is empty, begins or ends with a space, or has a control character. Other names can still look alike, such as two that differ by a no-break space or an invisible mark, or by a Latin and a Cyrillic "a". [NOTES.md](NOTES.md) has the finer rules.

## The report
Time is cut into *periods* wherever an observation or a window starts or ends. Each carries only the whole blocks that fit in its own seconds. They're numbered from 1, and `Blocks to transmit` lists those that can carry a block, with the *amount* that each recorder sends.

A *replay* carries out a plan's amounts, and counts what becomes of each recorder's blocks. "Produced" includes what a recorder held at the start.

If every plan loses data, the first line names the first period that no plan gets through. The amounts are still printed, and a last table, `Blocks that the new plan loses`, gives each recorder's loss in each period that has any.

The command exits with 0 if nothing is lost, 1 if loss can't be avoided, 2 for bad input, and 3 if the output can't be written. If one of its own checks fails, it panics with 101.

## Priorities
A priority's loss is the sum of its recorders' losses, and its fill is the highest of their highest fills. The new plan has three aims, and each chooses only among the plans that are best by the earlier ones.
1. The most important priority loses as few blocks as it can, then the next, and so on. This never adds to the total loss.
2. If anything is lost, the first loss is as late as it can be. If nothing is, the highest fill of all the recorders is as low as it can be.
3. The most important priority's fill is as low as it can be, then the next's, and so on.

With two or more priorities, the table `By priority` follows the replays. If aim 1 makes the new plan lose before the period that the first line names, a second line says so.

In [examples/priorities.json](examples/priorities.json), both recorders start full, and the window can only make room for one of the two observations.

```json
{
  "block_bits": 8,
  "recorders": [
    {"name": "camera", "capacity": 20, "stored": 20, "priority": 9},
    {"name": "radar", "capacity": 20, "stored": 20, "priority": 2}
  ],
  "observations": [
    {"recorder": "camera", "start": 10, "end": 20, "rate": 8},
    {"recorder": "radar", "start": 20, "end": 30, "rate": 8}
  ],
  "windows": [{"start": 0, "end": 10, "rate": 8}]
}
```

The new plan saves the radar's blocks, although the camera's then overflow sooner.

    tmp/main examples/priorities.json

```text
Loss cannot be avoided in period 3, from 20 s to 30 s.
To save more important data, the new plan first loses in period 2, from 10 s to 20 s.

Blocks to transmit
period  start  end  capacity  camera  radar
     1      0   10        10       0     10

Replay of the new plan
recorder  produced  sent  stored  lost  highest fill
camera          30     0      20    10        100.0%
radar           30    10      20     0        100.0%
(all)           60    10      40    10        100.0%

Replay of the old plan (fullest first)
recorder  produced  sent  stored  lost  highest fill
camera          30     5      20     5        100.0%
radar           30     5      20     5        100.0%
(all)           60    10      40    10        100.0%

By priority
priority  produced  new lost  old lost  new fill  old fill
       2        30         0         5    100.0%    100.0%
       9        30        10         5    100.0%    100.0%

Blocks that the new plan loses
period  start  end  camera  radar
     2     10   20      10      0
```

## Playback commands
With `--playback`, the same report ends with one more table, and any warnings about it.

    tmp/main --playback examples/flyby.json

```text
Playback commands
window     start       end  recorder  blocks
     1  1000.000  1600.000    camera     300
     2  3000.000  3800.000    camera     800
     2  3800.000  4000.000     radar     200
```

A row tells the probe to send that many blocks from that recorder, at the window's rate and without a pause. Windows are numbered from 1 in order of time, including those that send nothing. Times are worked out exactly, and rounded down to three decimals. Rows are carried out in order: each starts at its printed time, or when the one before it ends, if that's later.

Commands always *hold* at the ends of periods: they send no block before the period that records it, keep to the printed losses, and take no recorder above its printed highest fill.

Inside a period, its blocks are taken as recorded evenly, and a row's as sent evenly. A window is *safe* if no row ever gets a whole block ahead of its recording, and no recorder loses a whole block beyond its printed loss in any period. **So the margin is anything less than one block.** Inside a period, a recorder can get fuller than its printed highest fill.

A window gets the first of these layouts that holds and is safe. The later ones are common when instruments record during a window.
1. Each recorder's amounts are gathered into one row, and the rows run back to back from the window's start. The most important recorder goes first, and those that share a priority go as listed.
2. The same rows get pauses, so that each waits for the first whole second from which it won't overtake its recording.
3. The window is cut into runs of periods, and each is gathered by itself with those pauses. A single period's pauses are cut short if they don't fit. This is only tried if neither of the first two holds.
4. The recorders take turns, in any order, with pauses that end on any whole millisecond. A recorder sends all that it has left if it can, and otherwise waits as long as it safely can. The rows aren't always the fewest possible, and get short where several recorders have to be empty, or full, at the same moment.

If no safe layout is found within 1,000 rows for one recorder in one period, the window keeps the first layout that holds. The table is then followed by a blank line, and a line like this for each such window. The exit code stays the same.

```text
Warning: the commands for window 2 can lose blocks or run ahead of a recording.
```

Expect that if a recorder is tiny beside what it records in one period, or if several that are all empty or all full together record at almost exactly the window's rate.

## Speed
Time and memory grow with the number of periods times the number of recorders. These are the slowest of six drawn plans for each cell, with 12 recorders that each make one observation a day. They're from one run of each plan, on a machine whose speed varied by up to a factor of two.

| Plan | One priority | Nine priorities |
|-|-:|-:|
| A year, with two one-hour windows a day | 0.2 s | 1.6 s |
| A year of unbroken contact | 0.7 s | 5 s |
| Ten years, with two one-hour windows a day | 3.5 s | 35 s |
| Ten years of unbroken contact | 10 s | 70 s |

A year took up to about 80 MB, and ten years about 650 MB. The plans came from test/plans.sh, with loads of 70, 100 and 150 percent, and capacities of 200,000 and 500,000,000.

## What's proved, and what's only tested
It's proved that, in any plan that the command prints, every block is counted exactly once, and nothing is sent before the period that records it, or beyond a window's capacity. No plan loses fewer blocks than the new one, or does better by the aims above.

The code that makes the plans isn't proved. Instead, **its answers are checked on every run, and the checks are proved.** So a bug there would stop the command, and not give a wrong plan. That the checks always pass is only tested, as are reading the JSON and writing most of the report.

The proofs only look at the ends of periods, as if a recorder had room for anything in between. What the playback commands do inside a period is only tested, and so are the warnings.

The rest of this section gives the detail. The proofs start from the observation plan as it's decoded from JSON. They're about runs that finish, and don't rule out a panic. "No plan" and "every plan" leave out any that splits a block between periods.

### Proved
- The replay counts every block exactly once, as sent, stored or lost.
- The replay accepts a plan's amounts if, and only if, nothing is sent beyond a period's capacity, before it's recorded or after it's lost.
- A replay's highest fill is a level that some recorder reached, and that none went above. It's 0 if nothing is stored at the start, or at the end of any period. Writing it as a percentage is only tested.
- The table of amounts has a row for just those periods that can carry a block, in order, with each recorder's amount under its name. The proof stops at that table's cells.
- No report is printed for a plan with a name that's empty, begins or ends with a space, or has a control character.
- Unless the output can't be written, the report is printed whole, and the exit code is then 0 if the new plan loses nothing, and 1 if it loses anything. An observation plan that's refused gets no report, and the code 2.

### Checked on every run
The C module and the new planner aren't proved. The volumes are checked against the observation plan, both plans go through the replay, the old one is checked against its rule, the new one comes with minimum cuts as evidence, and any playback commands are checked against its replay. The command panics, and prints no plan, if a check fails. It's proved that if they pass:
- Time is cut just where an observation or a window starts or ends. A period in a window can carry just the whole blocks that fit in its own seconds.
- In all of a window's periods together, the new plan sends no more bits than the window can carry, and it sends nothing outside a window.
- Each recorder's blocks add up to what it held at the start and what the observations that name it produce. Each block arrives in the period in which its last bit is recorded, and isn't sent in an earlier one.
- The old plan that's replayed is the C module's, for these same volumes. In each period it sends all that it can, always from the fullest recorder. A tie goes to the one that's listed first.
- No plan loses fewer blocks than the new one, so it never loses more than the old one.
- If the new plan loses nothing, no plan without loss has a lower highest fill level.
- No plan loses fewer blocks of one priority without losing more of a more important one.
- If loss is called unavoidable in a period, every plan has lost a block by the end of it, and some plan loses none sooner. With a single priority, the new one loses none sooner.
- The period given for the new plan's own first loss is the right one, and no plan that loses as little of each priority starts losing later.
- No plan lowers a priority's fill without raising a more important one's, or doing worse by aim 1 or 2 under [Priorities](#priorities).
- In each window, the commands send just as many blocks from each recorder as the new plan does there. Each lies inside its window and lasts just as long as its blocks take, and no two overlap. Every pause ends on a whole millisecond.
- By the end of each of a window's periods, the commands have sent nothing that isn't recorded yet, or that the replay counts as lost. No recorder is then above its highest fill, and one that loses blocks in that period is full, just as in the replay. These proofs stop at the commands' exact times, before they're written as a table.

### Only tested
- The C module always passes those checks. Its volumes are compared with a plain reading of drawn JSON plans, with numbers up to 32 bits. Both they and its fullest-first rule are also compared with models that count single bits and blocks.
- The new planner always passes them, on drawn timelines with up to 16 recorders. It's compared with an exhaustive search on small ones with up to 4, by all three aims.
- The new plan leaves none of a period's capacity unused while there's data to send.
- The commands always pass their check. Tests carry out the printed commands on drawn plans, and check their amounts and times on a year's.
- A warning names just the windows that aren't safe. Every run works that out exactly, but the code that does so isn't proved. Tests compare it with a separate model that follows the printed rows of drawn plans, with numbers up to 32 bits.
- A window has one row for each recorder, back to back or else with whole-second pauses, wherever that holds and is safe.
- A safe layout is found. Small, busy drawn plans, drawn days of a mission and a year's plans get no warning. How few rows it has, and the limit of 1,000, are only tested by examples.
- The commands' table is written and rounded as described, and `--playback` changes nothing else.
- The program is fast enough on long and wide plans with short and long windows, and on a year with all nine priorities.
- The file is read and its JSON is decoded correctly. A plan with overlapping windows or too many blocks is refused, and every valid plan is accepted.
- The rest of the report is right: its opening lines, the replays' tables, the tables by priority and of losses, which plan each table shows, and the layout. Tests carry out the printed amounts recorder by recorder, on drawn plans with up to 7 recorders and on a year's plans with 12. On the drawn ones they check every other cell too.

## Where things are
- legacy/ is the old C module, and src/legacy.stet and src/legacy.c call it, in a sandbox.
- src/network.stet builds the flow network, src/draft.stet gives it a flow to start from, and src/planner.stet searches with it. src/allowance.stet finds how much each priority has to lose, and src/triage.stet chooses the blocks.
- src/plan.stet defines an observation plan's volumes, and src/rules.stet what a schedule does with them. src/plan_rules.stet joins the two, to give the spec's rules in seconds, bits and names. src/aims.stet defines the aims by priority.
- src/volumes.stet, src/replay.stet, src/old_plan.stet, src/bottleneck.stet, src/priority_checks.stet and src/best_plan.stet are the checks.
- src/run.stet defines the runs of a window's periods that playback works on. src/playback.stet lays out the commands, src/command_rules.stet says what they have to do, and src/command_checks.stet checks that they do. src/safety.stet follows them inside periods, and src/interleave.stet and src/backlog.stet look for safe rows that take turns.
- src/main.tests runs the whole command. The examples of its output are in src/report.tests, src/playback.tests and src/interleave.tests, which write their plans with src/written_plans.tests.
- src/whole_runs.tests runs it on plans that src/sample_plans.tests draws. The models that judge those runs are src/plain_volumes.tests, src/printed_report.tests and src/printed_commands.tests, and the planner's is src/exhaustive.tests. They share no code with what they check.
- test/ has scripts that run the built program, mostly on large plans.

To check a change, run `stet prove --thorough`, and then `stet test --thorough --scripts`.
