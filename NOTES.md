# Notes

## Open questions about the spec
- **Should a fraction of a block that's lost in one window count in the next?** A window is judged by itself, from the levels that the replay gives at its start. Inside it, such a fraction stays lost, and leaves that much less margin for running ahead. Carrying it on to later windows would make a warning depend on other windows' rows.
- **Should the amounts leave room for the commands?** If several recorders are all empty or all full, and together record at almost exactly the window's rate, they have to take turns every few blocks. That can need over 1,000 rows, and so a warning, however large they are. Amounts that kept a few blocks in hand would avoid it, but could raise a fill or a loss.

## Rules that must always hold
1. Every block produced is counted exactly once, as sent, stored or lost.
2. Nothing is sent before it's recorded.
3. Nothing is sent beyond a window's capacity, or outside a window.
4. Priorities never cost a block. The new plan's total loss is the least that any plan can have, so it's never more than the old one's.
5. When nothing has to be lost, no plan has a lower highest fill level than the new one.
6. Loss is only called unavoidable in a period if it's the first that no plan gets through without loss. The new plan loses sooner only to save more important blocks, and the report then says when.
7. Carrying out the printed amounts gives just the new plan's printed replay and losses. The old plan's replay is that of the fullest-first rule on the same volumes.
8. No block is lost to save less important ones: no plan loses fewer blocks of one priority without losing more of a more important one.
9. In each window, the playback commands send just as many blocks from each recorder as the printed amounts give it there.
10. Every command lies inside its window, and no two overlap.
11. Judged at the ends of periods, carrying out the commands sends no block before the period that records it, loses just the printed losses, and takes no recorder above its printed highest fill.
12. Unless a warning names its window, no command ever gets a whole block ahead of its recording, and no recorder loses a whole block beyond its printed loss in any period.
13. No warning names a window whose printed commands keep rule 12.

## Other rules
- The old module is the one in legacy/.
- "Fullest" means the largest share of capacity, both in the old rule and in a highest fill level.
- A block may be sent in the period that records it, even if it's only finished as the window closes. Fill levels are judged at the start of the plan and at the ends of periods.
- In the amounts, a block's transmission never straddles two periods, so a window whose periods are all shorter than a block carries nothing.
- A playback command doesn't pause at the end of a period. A block that's partly sent then must have been recorded, and still takes up room.
- A pause always ends on a whole millisecond, so that rounding can't make the probe resume early.
- An observation's last block is padded, and counts as a whole one. A block belongs to the period in which its last bit is recorded, and takes no room before then.
- A full recorder loses the blocks that arrive, and keeps those that it has. So a priority that loses anything has a fill of 100%.
- The old rule chooses again for every block, and ignores priorities. It counts what the current period records, and a tie goes to the recorder that's listed first.
- Observations and windows can be listed in any order. Observations that overlap add up, even on one recorder. Windows may touch, but a plan in which they overlap is refused.
- A plan is refused if it has an unknown field, or two recorders with the same name.
- In a name, a space is U+0020 alone, and the control characters are U+0000 to U+001F and U+007F to U+009F.
- A recorder can be named "(all)". A replay's total is always its last row.
- The new plan leaves none of a period's capacity unused while a recorder holds a block.
- Fill levels are compared exactly, but printed rounded down, so 100.0% always means full.
- Recorders that share a priority are judged together, so any one of them may get fuller, or lose more, than under the old rule.
- When nothing is lost, the highest fill of all the recorders comes before any priority's, so even the most important may get fuller than under the old rule.
