# Notes

## Open questions
- **Should the ledger outlive the process?** SPEC.md doesn't mention a disk, so the ledger is in memory. A restart forgets every batch, claim and notice, and the rules below hold for one run. A batch that's declared again after a restart is handed out again, and one that was claimed before it can't be corrected (`ERR unknown`), so its claimant is never told.
- **Who hears of a second correction?** If Ann claimed version 1 and Bo version 2, correcting version 2 tells only Bo. Ann has had her one notice.
- **When is a notice due?** At the correction, and not when the new version is released, since the old data is known to be wrong from then on. For the same reason, a version that's corrected before anyone claims it is never handed out.
- **Who may connect?** SPEC.md has no sign-in. Anyone who can reach the port may declare, correct, and use any consumer's name.
- **Should a full ledger take corrections, or forget old batches?** It does neither, so a server that runs for long enough fills up. It then can't tell a consumer that a batch was wrong, and only a restart makes room. The alternative is to drop finished versions after some time, which would also end their corrections.
- **Should some connections be kept for producers?** None are. If waiting consumers hold them all, a producer gets `BYE busy`, and they wait until one leaves. The alternative is a lower limit on consumers.
- **Which of two connections keeps a name?** The one whose CONSUMER is read last. So if a worker gives up on a connection before `OK unseen` and makes another, the abandoned one can replace it. No message is lost, but the worker hears `BYE replaced` and has to connect again. The alternative is to refuse the connection that was opened first.
- **May a producer send a whole batch before it reads any reply?** Not a large one. In a trial, the server stopped reading after about 11,000 unread replies, and reset the connection a minute later with the rest not run. The alternative is to hold megabytes for each connection.

## What must always hold
1. I'm never handed a batch unless every partition has arrived, and their rows add up to the declared total.
2. No other consumer is handed the version of a batch that I claimed.
3. A released batch isn't lost. Until it's corrected, it goes to the consumer who has waited longest, or to the next who asks.
4. A released version never changes. A correction makes a new one.
5. If a version that I claimed is corrected, I'm told exactly once, even if I was away. Nobody else is told.
6. Each line that I send is either one whole command, or is refused with the name of the field at fault.

## Other rules
- A partition whose number is at or past the declared count holds its version back, even if the others add up.
- A batch may be empty: `COMPLETE batch 1 0 0` releases it.
- Of two corrections of one version, the first wins. The second gets `ERR superseded`, even if it's a retry of the first.
- A claim never expires. If its consumer is gone for good, someone can connect under that name, or a producer can correct the batch.
- A waiting consumer gets its notices at once, and keeps its place. It loses the place if it disconnects or closes its sending side. Commands that it sends after CLAIM run once the wait is over.
- A connection that hasn't sent CONSUMER is closed after a minute of silence. A consumer may be silent for as long as it likes, but is dropped if it stops reading: after 30 seconds in a CLAIM, and a minute otherwise.
- Commands are in upper case, numbers are plain digits, and a line may end in CR LF. Only spaces separate fields, so a field with a tab beside it is invalid. A blank line isn't a command, so it closes the connection. A line that's cut off by a disconnect isn't run.
- Nothing is ever removed from the ledger. Near the memory limit (`STET_MEMORY`), every producer's command but STATUS gets `ERR full`, while claims carry on. A PARTITION that would double a large version's memory is refused sooner.
- There's room for eight connections for each MB of the memory limit, if there are enough file descriptors, and the next gets `BYE busy`. One that floods the server or leaves its replies unread can take 200 KB, and a crowd of those can get any connection reset.
- A shutdown takes at most four seconds. A client that isn't reading by then is reset, perhaps partway through a line.
