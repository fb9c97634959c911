# Notes

## What must always hold
1. I'm never handed a batch unless every partition has arrived, and their rows add up to the declared total. Nothing that was declared of a version before its discard counts toward that.
2. No other consumer is handed the version of a batch that I claimed.
3. A released batch isn't lost. Until it's corrected, it goes to the consumer who has waited longest, or to the next who asks.
4. A released version never changes. A correction makes a new one.
5. If a version that I claimed is corrected, I'm told exactly once, even if I was away. Nobody else is told, not even the claimant of an earlier version.
6. Each line that I send is either one whole command, or is refused with the name of the field at fault.
7. With `--data`, whatever I've been told is still so after any crash and restart, and rules 1 to 5 hold across restarts. Without it, they hold for one run.
8. A command of mine that was never answered is done wholly or not at all, and a crash never keeps a later one and loses an earlier one.
9. A DISCARD that's refused, or any command that gets `ERR storage`, has changed nothing, then or after a restart.
10. The server never starts with an empty or older ledger in place of a damaged one, and a start that's refused leaves the saved data as it was.
11. A ledger opens under the memory limit that it was written under, and all of it can be claimed, whatever it accepted while it was full.
12. However full the ledger is, I can withdraw a released batch that nobody has claimed, and I never get `ERR full` for a command that would add no partition or version, and release nothing.

## Other rules

### Batches and corrections
- A batch may be empty: `COMPLETE batch 1 0 0` releases it.
- Of two corrections of one version, the first wins. The second gets `ERR superseded`, even if it's a retry of the first.
- A notice is due at the correction, and not when the new version is released.
- A claim never expires. If its consumer is gone for good, someone can connect under that name, or a producer can correct the batch.

### Connections
- Commands are in upper case, numbers are plain digits, and a line may end in CR LF. Only spaces separate fields, so a field with a tab beside it is invalid. A blank line isn't a command, so it closes the connection. A line that's cut off by a disconnect isn't run.
- Of two connections with one name, the one whose CONSUMER is read last keeps it, even if it was opened first. The other hears `BYE replaced`, and no message is lost.
- A waiting consumer gets its notices at once, and keeps its place. Commands that it sends after CLAIM run once the wait is over.
- A waiting consumer loses its place if it disconnects or closes its sending side, provided that it has sent at most 64 KB after its CLAIM. Past that, the server notices only if the rest fits in the operating system's buffer. On Linux, it noticed behind 25,000 more CLAIM lines (150 KB), but not behind 30,000. A consumer that goes unnoticed keeps its place and can become a claimant, and gets that BATCH when it reconnects.
- A connection that hasn't sent CONSUMER is closed after a minute of silence. A consumer may be silent for as long as it likes, but is dropped if it stops reading: after 30 seconds in a CLAIM, and a minute otherwise.
- There's room for eight connections for each MB of the memory limit, if there are enough file descriptors, and the next gets `BYE busy`. None are kept for producers. One that floods the server or leaves its replies unread can take 200 KB, and a crowd of those can get any connection reset.
- A shutdown takes at most four seconds. A client that isn't reading by then is reset, perhaps partway through a line. With `--data`, a write or a snapshot that's under way finishes first, and holds up every client until it does.

### Memory
- The ledger is full once it takes 70% of the memory limit, with what's set aside to claim or withdraw each version that's ready. A new partition that would double a large version's memory is refused sooner, and with `--data` sooner still: a million partitions need about 54 MB.
- A released version is never removed, and a RETRACT makes no room: the version keeps that memory until it's discarded, though a restart may free it sooner. The memory that a DISCARD frees can hold other batches of about the same size. If it lies scattered among versions that are kept, it may not hold larger or smaller ones until more is discarded.
- With `--data`, a full ledger saves changes in smaller groups, and each command that gets `ERR full` ends one. So a stream that mixes the two is much slower than usual.
- A memory limit is too low for a start if the saved ledger, with what's set aside for its claims, takes over three quarters of it. Until the next snapshot, a start also has to load what was discarded, so a DISCARD doesn't allow a lower limit at once.

### The folder
- While the disk is full, a command that would change nothing gets its usual reply. That covers a STATUS, a repeat, a refusal, a DISCARD of a later version that's already empty, and a CLAIM with nothing ready. A CLAIM that gets `ERR storage` loses its place in line.
- The folder's size follows what the ledger holds, and not the traffic. After a DISCARD it shrinks only at the next snapshot, once the log has grown by 4 MB and by the size of the last one.
- A server waits a second for another to let go of the folder, and then refuses to start.
