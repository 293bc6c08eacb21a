# Notes

## Rules that must always hold
1. Every block produced is counted exactly once, as sent, stored or lost.
2. Nothing is sent before it's recorded, beyond a window's capacity, or outside a window.
3. The new plan's total loss is the least that any plan can have, whatever the priorities, so it's never more than the old one's. No plan loses fewer blocks of one priority without losing more of a more important one.
4. When nothing has to be lost, no plan has a lower highest fill level than the new one.
5. Loss is only called unavoidable in a period if it's the first that no plan gets through without loss. The new plan loses sooner only to save more important blocks, and the report then says when.
6. Carrying out the printed amounts gives just the new plan's printed replay and losses. The old plan's replay is that of the fullest-first rule on the same volumes.
7. A window's playback commands lie inside it, don't overlap, and send just as many blocks from each recorder as the printed amounts give it there.
8. Judged at the ends of periods, carrying out the commands sends no block before the period that records it, loses just the printed losses, and takes no recorder above its printed highest fill.
9. A warning names a window if, and only if, one of its printed commands gets a whole block ahead of its recording, or they let a recorder lose a whole block beyond its printed loss in a period.

## Other rules

### The observation plan
- Observations and windows can be listed in any order. Observations that overlap add up, even on one recorder. Windows may touch, but a plan in which they overlap is refused.
- A plan is refused if it has an unknown field, or two recorders with the same name.
- In a name, a space is U+0020 alone, and the control characters are U+0000 to U+001F and U+007F to U+009F.
- A recorder can be named "(all)". A replay's total is always its last row.

### Blocks
- An observation's last block is padded, and counts as a whole one.
- A block belongs to the period in which its last bit is recorded, and takes no room before then. It may be sent in that period, even if it's only finished as the window closes.
- A full recorder loses the blocks that arrive, and keeps those that it has. So a priority that loses anything has a fill of 100%.

### Fill levels and the old rule
- A fill level is a share of a recorder's capacity, and the "fullest" has the largest share. Levels are compared exactly, but printed rounded down, so 100.0% always means full.
- A highest fill is judged at the start of the plan and at the ends of periods.
- The old rule chooses again for every block, and ignores priorities. It counts what the current period records, and a tie goes to the recorder that's listed first.
- A recorder may do worse than under the old rule. Those that share a priority are judged together, so any one of them may get fuller, or lose more. When nothing is lost, even the most important may get fuller, since the highest fill of all comes first.

### Playback commands
- The amounts leave no room for the commands. They keep no blocks in hand, even where a few would spare a window its warning.
- Each window is judged by itself, from the levels that the replay gives at its start. A fraction of a block that's lost in it leaves that much less margin for running ahead until it ends, but doesn't count in the next.
- A command doesn't pause at the end of a period. A block that's partly sent then must have been recorded, and still takes up room.
