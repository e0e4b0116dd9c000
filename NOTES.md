# Notes

## Open questions about the spec
- **Does a warmup end on its target?** Here its first step is `from`, and it would reach `to` on the step after its last, where the next phase usually begins. Polynomial decay treats `to` the same way.
- **What happens to a schedule that rises above its declared peak?** It's rejected. Clamping it would break the rule that every entry is the exact floor.
- **Are formats signed?** No, since a learning rate is never negative. For a signed word, leave out the sign bit: UQ0.15 fills 16 bits, of which the top one is always 0.

## Rules that must always hold
1. Every entry is the floor of my schedule's exact value at that step, times two to the number of fraction bits.
2. During a warmup, no entry is lower than the one before it.
3. No entry is above the peak that I declared.
4. A schedule that overflows my format is rejected, and never wrapped or clamped.
5. The table has exactly one entry for each training step.
6. The report gives the table's real peak entry, and each phase begins where I said it does.
7. A rejected schedule leaves my files alone, and an output never overwrites my schedule.
