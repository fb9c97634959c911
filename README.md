# Batch Handoff Ledger
A TCP server that hands batches from producers to consumers. It releases a batch once its partitions add up, gives it to one consumer, and tells that consumer if a correction supersedes it.

With `--data FOLDER` the ledger survives a restart. Without it, a restart empties it. There's no sign-in, so listen only where every client is trusted. Anyone who can reach the port may declare, discard, correct, and use any consumer's name.

    stet build
    tmp/main --listen 127.0.0.1:7000 --data data

Then, from bash:

    exec 3<> /dev/tcp/127.0.0.1/7000
    printf '%s\n' 'PARTITION orders 1 0 250' 'COMPLETE orders 1 2 600' 'PARTITION orders 1 1 350' \
      'CONSUMER ann 0' 'CLAIM' 'CORRECT orders 1' >&3
    head -n 8 <&3

That prints:

    OK open partitions=1/? rows=250/?
    OK waiting partitions=1/2 rows=250/600
    OK released partitions=2/2 rows=600/600
    OK unseen=0
    BATCH 1 orders 1 partitions=2 rows=600
    OK claimed
    OK version=2
    SUPERSEDED 2 orders 1 by=2

## The protocol
A command is a line of up to 1,024 bytes, with spaces between its fields. Each gets one reply, in order, which begins with `OK` or `ERR`. You may send several at once, but read the replies as you go, such as after every thousand lines. After about 11,000 unread replies the server stops reading, and a minute later it resets the connection, with the rest not run. A name is 1 to 128 printable ASCII characters. A batch's versions count from 1, and its partitions, of which there can be a million, from 0.

### Producers
| Command | What it does |
|-|-|
| `PARTITION batch version partition rows` | Declares that a partition has been written |
| `COMPLETE batch version partitions rows` | Declares how many partitions and rows there are in all. It may come before them |
| `RETRACT batch version partition` | Takes back a partition that was declared by mistake |
| `STATUS batch version` | Changes nothing |
| `DISCARD batch version` | Throws away all the partitions and totals of a version that isn't released, and replies `OK discarded` |
| `CORRECT batch version` | Supersedes a released version, and replies `OK version=N`. That new version starts empty, and is declared like the first |

The first four reply `OK stage partitions=arrived/declared rows=arrived/declared`, followed by `claimant=name` if there is one. The stage is `open` (no COMPLETE yet), `waiting` (too few partitions), `mismatch`, `released`, `claimed` or `superseded`.

A partition whose number is at or past the declared count holds its version back, even if the others add up. Until a version is released, a declaration replaces any earlier one of the same thing, which is how to mend a mismatch. After that, a repeat is accepted and a change is refused.

**Use DISCARD before you rerun a run that failed,** or its partitions count toward the rerun, and can hold the version back or release it too soon. Stop the failed run's jobs first, since anything that they declare later still counts, and wait for `OK discarded` before you start again. Don't send it again after that, or it throws away what the rerun has declared. DISCARD also removes a batch with a mistyped name, and makes room in a full ledger, where it never gets `ERR full`.

A discarded version 1 is unknown until it's declared again. A later version is left open and empty, as CORRECT made it, so another DISCARD of it gets `OK discarded` too. The one before it stays superseded. A version that's `released`, `claimed` or `superseded` gets `ERR released`, so use CORRECT for that. One that the server doesn't know gets `ERR unknown`.

### Consumers
| Command | What it does |
|-|-|
| `CONSUMER name seen` | Names this connection's consumer, and replies `OK unseen=N`. The messages after number `seen` follow. A new consumer sends 0 |
| `CLAIM [seconds]` | Waits its turn for the oldest released version. Sends a BATCH message and then `OK claimed`, or `OK none` if the time runs out or the server is stopping |

Messages can come before or after any reply. Each consumer's are numbered from 1:

    BATCH number batch version partitions=P rows=R
    SUPERSEDED number batch version by=N

**Keep the number of the last message that you handled,** and give it as `seen` when you reconnect. You then get each message exactly once, even if it was lost with the connection or fell due while you were away. A lower number replays the later messages.

`ERR ahead` means that the ledger has fewer messages for that name than you've seen. With `--data`, a restart never causes it. Either the name or the number is wrong, or the server is on another folder or an older backup, so find out which before you go on. Without `--data`, it can also mean that the server has restarted, and then you start again from 0.

Give each worker its own name, since a CONSUMER replaces any connection that has that name.

### Errors
`ERR missing FIELD` and `ERR invalid FIELD` name the first field at fault, which is `end` if there are too many. The connection stays open, unless that's `command`, or `line` for one that's too long. The other errors are `unknown`, `released`, `unreleased`, `superseded`, `full`, `storage`, `anonymous`, `joined` and `ahead`. Each is followed by an explanation in parentheses, and changes nothing.

When the server closes a connection, it may first send `BYE idle`, `BYE replaced`, `BYE busy` or `BYE stopping`.

### A full ledger
Near the memory limit (`STET_MEMORY`), only these can get `ERR full`:
- A PARTITION that adds a partition.
- A COMPLETE that creates a batch.
- A PARTITION, COMPLETE or RETRACT that would release a version.
- A CORRECT of a version that's been claimed.

Every other command gets its usual reply, even if it's sent with many others. So you can still repeat a declaration, replace or retract one short of a release, and claim what's ready. A CORRECT always withdraws a version that nobody has claimed. The one exception has nothing to do with memory: version 1,000,000,000 can have no successor, so its CORRECT gets `ERR full`.

To make room, discard what isn't needed, or restart with `--data` and a higher limit.

## Keeping the ledger
With `--data FOLDER`, every change is on the disk before anyone hears of it. The folder is created if it's missing. After a shutdown, a kill or a power cut, the server loads all of it and then prints `listening on`. Connections and places in line aren't kept, so a consumer sends CONSUMER with its usual `seen`, and claims again. A command that got no reply was done wholly or not at all, and STATUS or the consumer's messages say which.

Commands that arrive together share a write, so send many lines at a time if you need speed.

**A full or failing disk.** A command that can't be saved gets `ERR storage`, and can be sent again once the disk works. If the server can't tell whether a write was saved, it closes every connection with no reply and exits with 1. Start it again, with nothing to repair.

**Refusing to start.** The server names the folder and exits with 1 if it can't use it, another server has it, the ledger is damaged, or `STET_MEMORY` is too low to hold the ledger and its claims. The saved data is left as it was. A start also needs room on the disk for a second copy of the log.

**Damage.** The log is in ledger.0 or ledger.1, and ledger.count says how many writes were confirmed. A log that lacks any of those is refused. A write that was cut short is dropped, and kept in ledger.torn. The limit is that the count is synced only at a start and a shutdown. So after a power cut it can lag, typically by half a minute at most, and damage to the writes that it missed can pass for a write that was cut short. So can damage to the log's end if ledger.count is lost or spoiled too. A folder that's been emptied is taken for a new one.

**Backing up.** Stop the server, copy the whole folder, as with `cp -a data backup`, and start it again. An atomic snapshot of the file system also works, with no stop. Don't copy the files while the server runs. To restore, stop the server and replace the whole folder. That forgets all that happened since the backup: a batch may be handed out again, and a consumer may get `ERR ahead`, or miss new messages that reuse numbers it has seen. So have each consumer replay from 0, and compare.

**Moving to a new build.** Stop the old one, back up the folder, and start the new one on it with the same memory limit or more. It needn't have stopped cleanly. A build that can't read the folder refuses to start, and leaves it alone. One from before DISCARD can't read a log that holds that command. The folder holds commands, which a start runs again, so a new build must never change what a saved command does. saved/ records their format, and the compiler rejects a change that couldn't read it.

## What's proved
These hold for the ledger (src/ledger.stet, version.stet and feeds.stet), whatever it's asked and in any order. The server can still turn a command away before it reaches the ledger, as with `ERR full` or `ERR storage`.
- A version is released exactly when it has every declared partition and no others, and their rows add up to the declared total.
- A declaration (a PARTITION, COMPLETE or RETRACT) is recorded as given, and changes nothing else. The ledger refuses one only if it would change a released version, or there's no such version.
- A PARTITION or a COMPLETE can create version 1. Only a correction creates a later one.
- A discard is refused only if the version is released or unknown, and then changes nothing. Otherwise none of its partitions or totals are left, so its next declaration is all that it holds. No other version, claim or message changes.
- A claim gets one version: the earliest released of those that are neither claimed nor superseded. It gets nothing only if there's none, and it changes no partitions or totals.
- A version has at most one claimant, who never changes. That consumer's messages have one BATCH for it, and nobody else's have any.
- A released version's partitions and totals never change. It can be corrected once, unless it's version 1,000,000,000. That creates the next version, empty, and changes no other's partitions or totals. A correction is never undone.
- If a claimed version is corrected, its claimant's messages have exactly one notice of that. There are no other notices.
- The count of versions that are ready, for which memory is set aside, is exact.
- A message is never removed or renumbered.
- A status has the version's true stage, counts and claimant.

One task, the owner, runs every command on the ledger (src/owner.stet). What follows is proved of its separate steps. That each command goes through those steps, unchanged, is only tested.
- When it runs a declaration, a discard or a correction, it answers `OK` only if the change has been made. A STATUS or a refused command leaves the ledger as it was.
- It turns a command away for lack of memory only if that would add a partition or a version, release a version, or correct a claimed one. If it adds no partition, the size of its version makes no difference.
- It tells the connections whenever a consumer has new messages, with their true number, and whether any version is ready to claim.
- Asked for a range of a consumer's messages, it gives each one once, in order, with the number and text that are shown above. A BATCH has the declared counts.
- With `--data`, it saves commands in groups (src/journal.stet). A group changes the ledger only after the log has confirmed that its commands are saved, in order. None of them then gets `ERR storage`.
- If a group can't be saved, it changes nothing, and the owner goes on only once the log reports that it's sound again.

And for the parser (src/protocol.stet, against the rules in grammar.stet):
- A line that spells a command gives that command, with those values. Any other line gives an error that names its first field at fault, and whether that's missing or invalid.

No input can crash the parser, the ledger or the step that runs a command on it, short of running out of memory. That isn't proved of saving, snapshots or loading, or of passing commands and replies to and from the owner.

## What's only tested
The proofs stop at those parts. Nothing is proved of the connections (src/talk.stet, session.stet and board.stet). So these are only tested:
- Splitting input into lines, the limit on their size, and passing each command and its reply between the connection and the owner.
- Waking consumers and getting their messages to them, once each, through races, lost or replaced connections and slow readers.
- That the consumer who has waited longest is served first.
- The text of `OK` and `ERR` replies, timeouts and shutdown.
- That a command stays quick on a batch of a million partitions.
- That the owner accepts every command that the ledger would, until it's full or a large version would double.
- That a full ledger lets in nothing that needs room, even in a group, and that what's set aside is enough to claim or withdraw every version that's ready.
- That a full ledger can still be emptied, even with every connection in use.
- That a full ledger takes a DISCARD, and that the memory can be used again.
- That a restart brings back the same ledger, from the log or a snapshot, and so that the rules above hold across restarts. That a change which got `ERR storage` doesn't come back.
- That with `--data`, every change goes into a group, and so is saved. That a command which gets `ERR full` there changes nothing.
- Refusing a damaged or busy folder, opening a full ledger, the room that's left after a restart, the folder's size, and the speed of saving and loading.

src/main_model.tests compares what clients hear with a plain model, with and without restarts, and races.tests runs producers and consumers at the same time. crashes.tests does that while the server is killed, loses power or has its disk fail.

## The code
src/talk.stet handles a connection, with protocol.stet to parse its lines and replies.stet to word the answers. It passes commands to the one task in owner.stet, which holds the ledger. That task posts its news in board.stet, which wakes the consumers' connections in session.stet. When memory is short, growth.stet works out which commands can still go ahead.

With `--data`, the owner saves each group of commands through journal.stet before it runs them. changes.stet has their saved form, and writes a whole ledger as commands, for the snapshots that keep the log short. If discards leave a starting server short of memory, it builds the ledger afresh from such a snapshot.
