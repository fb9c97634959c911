# Reviews

## 2027-01-07, at dd76ee9
I found one small bug. I saw no wrong release, lost or doubled message, panic or refused restart.

### Bug: a PARTITION that adds nothing gets `ERR full`, while the ledger has room
Start with `STET_MEMORY=32M`, with or without `--data`. Send `PARTITION big 1 N 1` for each N from 0 to 524,287, and then:

| Line | Right answer | What it gave |
|-|-|-|
| `COMPLETE big 1 524288 524289` | `OK mismatch …` | the same |
| `PARTITION big 1 7 2` | `OK released …` | **`ERR full`** |
| `PARTITION other 1 N 1`, for 50,000 new partitions | `OK open …` | the same |
| `RETRACT big 1 7`, and then `PARTITION big 1 7 2` | `OK waiting …`, `OK released …` | the same, which is a way round it |
| `PARTITION big 1 7 2` again | `OK released …` | **`ERR full`** |
| `PARTITION big 1 7 3` | `ERR released` | **`ERR full`** |

README.md says that a declaration replaces an earlier one, "which is how to mend a mismatch", and that after a release "a repeat is accepted". NOTES.md allows an early `ERR full` only for a PARTITION that would double a version's memory. These lines add no partition, and the ledger isn't full. So the batch stays held back, and a job that retries hears that it failed. With `--data`, I also saw it at 40M, and with 262,144 partitions at 24M, but not at 64M.

### For the owner to decide
I saw each of these. README.md or NOTES.md names the first five.
1. **A DISCARD can't tell one run from another.** One that's sent again, as after a lost reply, throws away what the rerun has declared. A late PARTITION from the failed run counts, and helped to release the rerun.
2. **A full ledger refuses CORRECT, and goes on handing out batches,** so one that's known to be wrong can't be withdrawn. Released versions are never removed, so every ledger fills in the end.
3. **Waiting consumers can shut producers out.** At 32M, with 256 of them in a CLAIM, a producer gets `BYE busy`. There's no sign-in, so anyone can do that, or discard another's batch.
4. **Damage can go unseen if ledger.count is lost too.** With it removed and the log cut in half, the server started with 10 of 20 confirmed partitions. With all three files cut to no bytes, it started empty.
5. **A discarded version 2 stays open and empty,** and isn't unknown. That's the open question in NOTES.md, and it seems right to me.
6. **A DISCARD may not make room at once.** At 64M, full of one-partition batches that were sent a thousand at a time, it took 273 discards before one PARTITION fitted (145 without `--data`). Large discards gave back most of their memory.
7. **A consumer that has gone can still claim, if it left a long backlog.** One sent 30,000 CLAIM lines and disconnected, and became the claimant of a batch that was released two seconds later. With 25,000 it didn't. NOTES.md says that it loses its place, and server/waiters documents this limit.

### What I tried
All of it was on the built server, over real sockets.
- 580,000 random commands against a model of my own, with claims between them, through snapshots and 320 kills and shutdowns.
- Four producers that discard, rerun and correct, against eight consumers that drop messages and reconnect, through 107 restarts. Each of 86,681 batches had its last version claimed once, and each notice came once.
- Over 600 ledgers at limits from 16M to 128M, most of them filled or left with gaps by discards. Each opened again under its own limit. A full one could be claimed to the end.
- A log that's cut or has a bit flipped, at every third byte, and missing files. A folder that's reached through a link, shared by two servers, or moved, removed or overwritten while in use. Writes that fail and then recover.
- The largest numbers, odd spacing and names, half-closed connections, a 150-second CLAIM, and `CLAIM 0` from 500 consumers and during a snapshot of three million batches.

I didn't try a real power cut or a failing sync.
