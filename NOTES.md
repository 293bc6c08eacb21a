# Notes

## Open questions about the spec
- **Where is the old C module?** None was supplied, so legacy/ is written from the spec's description. If the real one turns up, src/legacy.c is the only file that calls it.
- **Is "fullest" in blocks, or a share of capacity?** It's a share of capacity, both in the old rule and in the highest fill level, since that says how near a recorder is to losing data.
- **Can a block be sent in the period in which it's recorded?** Yes. Rates are steady within a period, and each recorder's transmission is taken to be spread evenly over it, so levels are judged at the ends of periods. A probe that can't play a recorder back while it records would need another rule.
- **Is there still a plan when loss can't be avoided?** The spec says amounts "or" the period, but it also compares the two plans' losses. So the command names the period, and prints the plan that loses least too.
- **Can one block's transmission straddle two periods?** No. A period carries only the whole blocks that fit in its own seconds, so that earlier link time is never spent on a block that wasn't recorded yet. That wastes less than a block a period, and "unavoidable" is judged on those terms. It matters if observations cut a slow window into periods of about a block each.

## Rules that must always hold
1. Every block produced is counted exactly once, as sent, stored or lost.
2. Nothing is sent before it's recorded.
3. Nothing is sent beyond a window's capacity, or outside a window.
4. The new plan never loses more blocks than the old one.
5. When nothing has to be lost, no plan has a lower highest fill level than the new one.
6. Loss is only called unavoidable in a period if no plan gets to the end of it without loss, and the new plan loses nothing sooner.
7. Carrying out the printed amounts gives just the new plan's printed replay. The old plan's is that of the fullest-first rule on the same volumes.

## Other rules
- An observation's last block is padded, and counts as a whole one. A block belongs to the period in which its last bit is recorded.
- A full recorder loses the blocks that arrive, and keeps those that it has.
- The old rule chooses again for every block. It counts what the current period records, and a tie goes to the recorder that's listed first.
- Observations and windows can be listed in any order. Observations that overlap add up, even on one recorder. Windows may touch, but a plan in which they overlap is refused.
- A plan is refused if it has an unknown field, or two recorders with the same name.
- The new plan leaves no window idle while a recorder holds a block.
- A fill level is printed rounded down, so 100.0% always means full.
- Only the highest fill of all the recorders is minimized, so any one of them may get fuller than under the old rule. Every block is worth the same, so any one of them may lose more, too.
