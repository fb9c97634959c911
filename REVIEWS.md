# Reviews

## 2027-01-07, a second review, at e8679ff
I found two bugs, and the first keeps the server from starting. I saw no wrong release, lost data or panic. The code hasn't changed since the review below, so its bug is still there.

### Bug 1: the server refuses its own ledger, under the limit that it was written under
Start with `STET_MEMORY=64M` and `--data` on a new folder. Send these a thousand lines at a time. Every one gets `OK`, and the ledger still has room at the end.
1. `COMPLETE bN 1 0 0` and then `CORRECT bN 1`, for each N from 0 to 19,999.
2. `COMPLETE ready 1 0 0`.
3. `PARTITION big 1 N 1`, for each N from 0 to 299,999. That's enough traffic for a snapshot.

Stop the server by SIGTERM or SIGKILL, and start it again with the same limit.

**Right answer:** it starts, and `ready` can be claimed. Rule 11 in NOTES.md says "A ledger opens under the memory limit that it was written under", and only one version is waiting for a claim.

**What it did:** it exited with 1, saying `its ledger needs a higher memory limit (STET_MEMORY)`, and did so again on a retry and at 72M. Nothing is lost, but nobody is served until the limit is raised.
- At 80M it starts, but a new PARTITION and `CORRECT ready 1` get `ERR full` until someone claims `ready`. The same happens at 64M with 14,000 batches in step 1.
- Without step 2, it starts at 64M and has room.
- It also comes up when producers keep correcting while the consumers are away. I released 1,000 batches of four partitions, and then corrected and released them all again, round after round. A copy of the idle server's folder was refused after round 52 at 64M, and after round 27 at 32M. The running server wasn't full until rounds 66 and 33.

### Bug 2, a small one: a DISCARD frees nothing of a later version that RETRACT has emptied
Start with `STET_MEMORY=64M`, with or without `--data`.
1. Send `COMPLETE big 1 0 0` and `CORRECT big 1`.
2. Send `PARTITION big 2 N 1` for each N from 0 to 999,999, and then `RETRACT big 2 N` for each.
3. Add other batches of 100 partitions until one gets `ERR full`, which takes about 150,000 partitions.
4. Send `DISCARD big 2`, and then `PARTITION z 1 0 1`.

**Right answer:** `OK discarded`, and then `OK open …`. NOTES.md says that a DISCARD makes room, and leaves the version as CORRECT did. With version 1 in its place, or without the RETRACTs, about 667,000 more partitions fit.

**What it did:** `OK discarded`, and then `ERR full`. Not one more partition fitted, and a second DISCARD didn't help. A restart with `--data` gave the room back.

### For the owner to decide
The seven in the review below are still open. I saw two more, and README.md or NOTES.md names both.
1. **After a restore from a backup, a consumer can miss a correction with no warning.** Ann had seen two messages, and the backup had one. Her first batch was then corrected, and `CONSUMER ann 2` gave `OK unseen=0` and no notice. Her second batch went to Bo as well. README.md says to replay from 0, but the server doesn't tell a consumer that it needs to.
2. **A full ledger refuses RETRACT,** though that adds nothing. So a batch with one partition too many can't be mended until something is discarded. Of a million RETRACTs on a full ledger at 64M, 113,702 got `ERR full` in one run, and 401,029 in another.

### What I tried
All of it was on the built server, over real sockets. Apart from the above, it held.
- Failing syncs, which the last review left out. In 599 runs through a start and a snapshot, I had strace fail a sync, a write or a truncation, or kill the server at one. Each restart agreed with every `OK` and `ERR storage`.
- Syncs that take from 10 ms to 1.5 seconds, with up to 300 consumers. None heard `OK none` while a batch was ready. With 20 ms syncs, waiting consumers were served in order, and a newcomer's `CLAIM 0` never got ahead of them.
- Up to 500 clients that flood the server and never read, at 16M to 64M, mostly on a full ledger. The server stayed up, and its folder opened again.
- Restarts of full ledgers with a new consumer name for each claim, at every limit from 16M to 41M, and of ones with a very large version among small ones.
- The time to start after rounds of filling and discarding (half a second at most), and the folder's size through 24 short runs.
- Odd paths for `--data`, one folder inside another, a snapshot with only 64 file descriptors, first lines that resemble HTTP, and CLAIM times around 2^31, 2^32 and 2^63.

I didn't try a real power cut, and I didn't check README.md's list of what's proved.

## 2027-01-07, at dd76ee9
I found one small bug. I saw no wrong release, lost or doubled message, panic or refused restart.

### Bug: a PARTITION that adds nothing gets `ERR full`, while the ledger has room
Start with `STET_MEMORY=32M`, with or without `--data`. Send `PARTITION big 1 N 1` for each N from 0 to 524,287, and then:

| Line | Right answer | What it gave |
|-|-|-|
| `COMPLETE big 1 524288 524289` | `OK mismatch …` | the same |
| `PARTITION big 1 7 2` | `OK released …` | **`ERR full`** |
| `PARTITION other 1 N 1`, for 50,000 new partitions | `OK open …` | the same |
| `RETRACT big 1 7`, and then `PARTITION big 1 7 2` | `OK waiting …`, `OK released …` | the same, which is a way round it |
| `PARTITION big 1 7 2` again | `OK released …` | **`ERR full`** |
| `PARTITION big 1 7 3` | `ERR released` | **`ERR full`** |

README.md says that a declaration replaces an earlier one, "which is how to mend a mismatch", and that after a release "a repeat is accepted". NOTES.md allows an early `ERR full` only for a PARTITION that would double a version's memory. These lines add no partition, and the ledger isn't full. So the batch stays held back, and a job that retries hears that it failed. With `--data`, I also saw it at 40M, and with 262,144 partitions at 24M, but not at 64M.

### For the owner to decide
I saw each of these. README.md or NOTES.md names the first five.
1. **A DISCARD can't tell one run from another.** One that's sent again, as after a lost reply, throws away what the rerun has declared. A late PARTITION from the failed run counts, and helped to release the rerun.
2. **A full ledger refuses CORRECT, and goes on handing out batches,** so one that's known to be wrong can't be withdrawn. Released versions are never removed, so every ledger fills in the end.
3. **Waiting consumers can shut producers out.** At 32M, with 256 of them in a CLAIM, a producer gets `BYE busy`. There's no sign-in, so anyone can do that, or discard another's batch.
4. **Damage can go unseen if ledger.count is lost too.** With it removed and the log cut in half, the server started with 10 of 20 confirmed partitions. With all three files cut to no bytes, it started empty.
5. **A discarded version 2 stays open and empty,** and isn't unknown. That's the open question in NOTES.md, and it seems right to me.
6. **A DISCARD may not make room at once.** At 64M, full of one-partition batches that were sent a thousand at a time, it took 273 discards before one PARTITION fitted (145 without `--data`). Large discards gave back most of their memory.
7. **A consumer that has gone can still claim, if it left a long backlog.** One sent 30,000 CLAIM lines and disconnected, and became the claimant of a batch that was released two seconds later. With 25,000 it didn't. NOTES.md says that it loses its place, and server/waiters documents this limit.

### What I tried
All of it was on the built server, over real sockets.
- 580,000 random commands against a model of my own, with claims between them, through snapshots and 320 kills and shutdowns.
- Four producers that discard, rerun and correct, against eight consumers that drop messages and reconnect, through 107 restarts. Each of 86,681 batches had its last version claimed once, and each notice came once.
- Over 600 ledgers at limits from 16M to 128M, most of them filled or left with gaps by discards. Each opened again under its own limit. A full one could be claimed to the end.
- A log that's cut or has a bit flipped, at every third byte, and missing files. A folder that's reached through a link, shared by two servers, or moved, removed or overwritten while in use. Writes that fail and then recover.
- The largest numbers, odd spacing and names, half-closed connections, a 150-second CLAIM, and `CLAIM 0` from 500 consumers and during a snapshot of three million batches.

I didn't try a real power cut or a failing sync.
