# Notes

## Open questions about the spec
- **Where is the old C module?** None was supplied, so legacy/ is written from the spec's description. If the real one turns up, src/legacy.c is the only file that calls it.
- **Is "fullest" in blocks, or a share of capacity?** It's a share of capacity, both in the old rule and in the highest fill level, since that says how near a recorder is to losing data.
- **Can a block be sent in the period in which it's recorded?** Yes. Rates are steady within a period, and each recorder's transmission is taken to be spread evenly over it, so levels are judged at the ends of periods. That includes a block that's only finished, or padded, as the window closes. If a block has to be whole before its transmission starts, a period may send one too many for each observation that's running, and "loses nothing" can be wrong (src/main.tests has an example). The safe alternative is to send only what was stored when the period began, but that wastes a long window during a long observation.
- **Is there still a plan when loss can't be avoided?** The spec says amounts "or" the period, but it also compares the two plans' losses. So the command names the period, and prints the plan that loses least too.
- **Can one block's transmission straddle two periods?** No. A period carries only the whole blocks that fit in its own seconds, so that earlier link time is never spent on a block that wasn't recorded yet. That wastes less than a block a period, and "unavoidable" is judged on those terms. On a drawn year with 8,000-bit blocks it wasted 0.007% of the link, but a window whose periods are all shorter than a block carries nothing. If the probe can send across a cut, loss can be called unavoidable when it isn't: in src/main.tests, shortening one instrument's observation makes another lose a block. Just carrying the spare bits over would send blocks before they're recorded. The alternative is to plan in bits, which gives up the old module's volumes.
- **Is 32 bits enough?** A plan is refused if it produces over 4,294,967,295 blocks, or one period could carry that many. With one-byte blocks, eight hours at 2 Mbit/s is too much. Lifting that needs a wider C module and flow solver.
- **Should some names be refused?** A recorder can have any name, even a blank one or "(all)", whose row then looks like the total's. The total is always the last row.

## Rules that must always hold
1. Every block produced is counted exactly once, as sent, stored or lost.
2. Nothing is sent before it's recorded.
3. Nothing is sent beyond a window's capacity, or outside a window.
4. The new plan never loses more blocks than the old one.
5. When nothing has to be lost, no plan has a lower highest fill level than the new one.
6. Loss is only called unavoidable in a period if no plan gets to the end of it without loss, and the new plan loses nothing sooner.
7. Carrying out the printed amounts gives just the new plan's printed replay. The old plan's is that of the fullest-first rule on the same volumes.

## Other rules
- An observation's last block is padded, and counts as a whole one. A block belongs to the period in which its last bit is recorded, and takes no room before then.
- A full recorder loses the blocks that arrive, and keeps those that it has.
- The old rule chooses again for every block. It counts what the current period records, and a tie goes to the recorder that's listed first.
- Observations and windows can be listed in any order. Observations that overlap add up, even on one recorder. Windows may touch, but a plan in which they overlap is refused.
- A plan is refused if it has an unknown field, or two recorders with the same name.
- The new plan leaves none of a period's capacity unused while a recorder holds a block.
- A fill level is printed rounded down, so 100.0% always means full.
- Only the highest fill of all the recorders is minimized, so any one of them may get fuller than under the old rule. Every block is worth the same, so any one of them may lose more, too.
