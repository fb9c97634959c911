# Notes

## Open questions
- **Should the ledger outlive the process?** SPEC.md doesn't mention a disk, so the ledger is in memory. A restart forgets every batch, claim and notice, and the rules below hold for one run. A batch that's declared again after a restart is handed out again.
- **Who hears of a second correction?** If Ann claimed version 1 and Bo version 2, correcting version 2 tells only Bo. Ann has had her one notice.
- **When is a notice due?** At the correction, and not when the new version is released, since the old data is known to be wrong from then on. For the same reason, a version that's corrected before anyone claims it is never handed out.
- **Who may connect?** SPEC.md has no sign-in. Anyone who can reach the port may declare, correct, and use any consumer's name.

## What must always hold
1. I'm never handed a batch unless every partition has arrived, and their rows add up to the declared total.
2. No other consumer is handed the version of a batch that I claimed.
3. A released batch isn't lost. Until it's corrected, it goes to the consumer who has waited longest, or to the next who asks.
4. A released version never changes. A correction makes a new one.
5. If a version that I claimed is corrected, I'm told exactly once, even if I was away. Nobody else is told.
6. Each line that I send is either one whole command, or is refused with the name of the field at fault.
