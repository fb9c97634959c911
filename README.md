# Batch Handoff Ledger
This is a TCP server that hands batches of work from the producers in a data pipeline to its consumers. A batch is split into numbered partitions, which separate jobs write. The server keeps only their names and counts, and not the data itself.

It holds a batch back until every partition has arrived and their rows add up, and then gives it to one consumer. If a producer later corrects the batch, the server makes a new version of it, and tells the consumer who claimed the old one.

## Trying it
Build the server and start it. It prints `listening on 127.0.0.1:7000` when it's ready, and Ctrl-C stops it.

    stet build
    tmp/main --listen 127.0.0.1:7000

Then run this in bash, in another terminal. It declares a batch of two partitions, claims it as the consumer `ann`, and corrects it.

    exec 3<> /dev/tcp/127.0.0.1/7000
    printf '%s\n' 'PARTITION orders 1 0 250' 'COMPLETE orders 1 2 600' 'PARTITION orders 1 1 350' \
      'CONSUMER ann 0' 'CLAIM' 'CORRECT orders 1' >&3
    head -n 8 <&3

That prints:

    OK open partitions=1/? rows=250/?
    OK waiting partitions=1/2 rows=250/600
    OK released partitions=2/2 rows=600/600
    OK unseen=0
    BATCH 1 orders 1 partitions=2 rows=600
    OK claimed
    OK version=2
    SUPERSEDED 2 orders 1 by=2

That server forgets everything when it stops. "Running it", below, says how to keep the ledger and limit its memory.

## The protocol
A command is a line of up to 1,024 bytes, with spaces between its fields. Each gets one reply, in order, which begins with `OK` or `ERR`. You may send several at once, but read the replies as you go, such as after every thousand lines. After about 11,000 unread replies the server stops reading, and a minute later it resets the connection, with the rest not run. A name is 1 to 128 printable ASCII characters. A batch's versions count from 1, and its partitions, of which there can be a million, from 0.

### Producers
| Command | What it does |
|-|-|
| `PARTITION batch version partition rows` | It declares that a partition has been written. |
| `COMPLETE batch version partitions rows` | It declares how many partitions and rows there are in all, and may come before them. |
| `RETRACT batch version partition` | It takes back a partition that was declared by mistake. |
| `STATUS batch version` | It reports how far the version has got, and changes nothing. |
| `DISCARD batch version` | It throws away all the partitions and totals of a version that isn't released, and replies `OK discarded`. |
| `CORRECT batch version` | It supersedes a released version, and replies `OK version=N`. That new version starts empty, and is declared like the first. |

The first four reply `OK stage partitions=arrived/declared rows=arrived/declared`, followed by `claimant=name` if there is one. The stage is `open` (no COMPLETE yet), `waiting` (too few partitions), `mismatch`, `released`, `claimed` or `superseded`.

A partition whose number is at or past the declared count holds its version back, even if the others add up. Until a version is released, a declaration replaces any earlier one of the same thing, which is how to mend a mismatch. After that, a repeat is accepted and a change is refused.

**Use DISCARD before you rerun a run that failed,** or its partitions count toward the rerun, and can hold the version back or release it too soon. Stop the failed run's jobs first, since anything that they declare later still counts, and wait for `OK discarded` before you start again. Don't send it again after that, or it throws away what the rerun has declared. DISCARD also removes a batch with a mistyped name, and makes room in a full ledger, where it never gets `ERR full`.

A discarded version 1 is unknown until it's declared again. A later version is left open and empty, as CORRECT made it, so another DISCARD of it gets `OK discarded` too. The one before it stays superseded. A version that's `released`, `claimed` or `superseded` gets `ERR released`, so use CORRECT for that. One that the server doesn't know gets `ERR unknown`.

### Consumers
| Command | What it does |
|-|-|
| `CONSUMER name seen` | It names this connection's consumer, and replies `OK unseen=N`. The messages after number `seen` follow. A new consumer sends 0. |
| `CLAIM [seconds]` | It waits its turn for the oldest released version. The server sends a BATCH message and then `OK claimed`, or `OK none` if the time runs out or the server is stopping. |

Messages can come before or after any reply. Each consumer's are numbered from 1:

    BATCH number batch version partitions=P rows=R
    SUPERSEDED number batch version by=N

**Keep the number of the last message that you handled,** and give it as `seen` when you reconnect. You then get each message exactly once, even if it was lost with the connection or fell due while you were away. A lower number replays the later messages.

`ERR ahead` means that the ledger has fewer messages for that name than you've seen. With `--data`, a restart never causes it. Either the name or the number is wrong, or the server is on another folder or an older backup, so find out which before you go on. Without `--data`, it can also mean that the server has restarted, and then you start again from 0.

Give each worker its own name, since a CONSUMER replaces any connection that has that name.

### Errors
`ERR missing FIELD` and `ERR invalid FIELD` name the first field at fault, which is `end` if there are too many. The connection stays open, unless that's `command`, or `line` for one that's too long. The other errors are `unknown`, `released`, `unreleased`, `superseded`, `full`, `storage`, `anonymous`, `joined` and `ahead`. Each is followed by an explanation in parentheses, and changes nothing.

When the server closes a connection, it may first send `BYE idle`, `BYE replaced`, `BYE busy` or `BYE stopping`.

### A full ledger
Near its memory limit, the ledger is full, and only these can get `ERR full`:
- A PARTITION that adds a partition.
- A COMPLETE that creates a batch.
- A PARTITION, COMPLETE or RETRACT that would release a version.
- A CORRECT of a version that's been claimed.

Every other command gets its usual reply, even if it's sent with many others. So you can still repeat a declaration, replace or retract one short of a release, and claim what's ready. A CORRECT always withdraws a version that nobody has claimed. The one exception has nothing to do with memory: version 1,000,000,000 can have no successor, so its CORRECT gets `ERR full`.

To make room, discard what isn't needed, or restart with `--data` and a higher limit.

## Running it
This starts a server that keeps its ledger in the folder `data`, and uses at most 512 MB of memory:

    STET_MEMORY=512M tmp/main --listen 127.0.0.1:7000 --data data

There's no sign-in, so listen only where every client is trusted. Anyone who can reach the port may declare, discard, correct, and use any consumer's name.

### Memory
The whole ledger is held in memory, even with `--data`. The environment variable `STET_MEMORY` sets the limit, as a size such as `512M` or `2G`, and it has to be at least `16M`. If it's unset, the limit is the container's, or else all of the machine's memory. So set it if the server shares its machine, or if its folder may move to a smaller one.

### Keeping the ledger
With `--data FOLDER`, every change is on the disk before anyone hears of it. The folder is created if it's missing. After a shutdown, a kill or a power cut, the server loads all of it and then prints `listening on`. Connections and places in line aren't kept, so a consumer sends CONSUMER with its usual `seen`, and claims again. A command that got no reply was done wholly or not at all, and STATUS or the consumer's messages say which.

Commands that arrive together share a write, so send many lines at a time if you need speed.

**A full or failing disk.** A command that can't be saved gets `ERR storage`, and can be sent again once the disk works. If the server can't tell whether a write was saved, it closes every connection with no reply and exits with 1. Start it again, with nothing to repair.

**Refusing to start.** The server names the folder and exits with 1 if it can't use it, another server has it, the ledger is damaged, or `STET_MEMORY` is too low to hold the ledger and its claims. The saved data is left as it was. A start also needs room on the disk for a second copy of the log.

**Damage.** The log is in ledger.0 or ledger.1, and ledger.count says how many writes were confirmed. A log that lacks any of those is refused. A write that was cut short is dropped, and kept in ledger.torn. The limit is that the count is synced only at a start and a shutdown. So after a power cut it can lag, typically by half a minute at most, and damage to the writes that it missed can pass for a write that was cut short. So can damage to the log's end if ledger.count is lost or spoiled too. A folder that's been emptied is taken for a new one.

**Backing up.** Stop the server, copy the whole folder, as with `cp -a data backup`, and start it again. An atomic snapshot of the file system also works, with no stop. Don't copy the files while the server runs. To restore, stop the server and replace the whole folder. That forgets all that happened since the backup: a batch may be handed out again, and a consumer may get `ERR ahead`, or miss new messages that reuse numbers it has seen. So have each consumer replay from 0, and compare.

**Moving to a new build.** Stop the old one, back up the folder, and start the new one on it with the same memory limit or more. It needn't have stopped cleanly. A build that can't read the folder refuses to start, and leaves it alone. One from before DISCARD can't read a log that holds that command. The folder holds commands, which a start runs again, so a new build must never change what a saved command does. saved/ records their format, and the compiler rejects a change that couldn't read it.

### Notices on standard error
Most notices come from Stet's libraries, so their advice about code and options is for the programmer. The server carries on after each of these:

| The notice says | What it means |
|-|-|
| `Tasks keep holding a core` or `A task has held a core`, with a stack trace | This isn't a crash, and nothing is lost. One job kept the clients waiting for about a quarter of a second or more. With `--data`, that's usually a snapshot, which rewrites the log, and you can expect it with two million batches. |
| `journal: ledger wasn't in …` | The folder had no ledger, so the server began an empty one. If you expected one there, check the path. |
| `journal: ledger has … valid bytes` | A write was cut short before the last stop, so it was dropped and kept in ledger.torn. |
| `memory: the limit is …` | The server is reporting its limit. The ledger is full a little before the size that it names. |
| `memory: … over 60% of the limit` | The ledger is nearly full. Discard what isn't needed, or plan a restart with a higher limit. |
| `listener: … has reached its limit` or `listener: all … slots are in use` | There's no room for another connection, so a client is being turned away or closed. A higher memory limit allows more. |
| `listener: a session started with HTTP` | A client spoke another protocol, and its connection was closed. |

After these, it exits:

| The notice says | What it means |
|-|-|
| `can't use the data in …` | It refused to start, for the reason that follows. See "Refusing to start", above. |
| `stopping, since a write to …` | It can't tell whether a write was saved. See "A full or failing disk", above. |
| `listener: can't listen on …` | The address is in use, or isn't available. |
| `stopped: STET_MEMORY has an invalid value` | The limit isn't a size, or is under `16M`. |

## What's proved
The compiler proves the rules in this section for every input, when you run `stet prove`.

These hold for the ledger (src/ledger.stet, version.stet and feeds.stet), whatever it's asked and in any order. The server can still turn a command away before it reaches the ledger, as with `ERR full` or `ERR storage`.
- A version is released exactly when it has every declared partition and no others, and their rows add up to the declared total.
- A declaration (a PARTITION, COMPLETE or RETRACT) is recorded as given, and changes nothing else. The ledger refuses one only if it would change a released version, or there's no such version.
- A PARTITION or a COMPLETE can create version 1. Only a correction creates a later one.
- A discard is refused only if the version is released or unknown, and then changes nothing. Otherwise none of its partitions or totals are left, so its next declaration is all that it holds. No other version, claim or message changes.
- A claim gets one version: the earliest released of those that are neither claimed nor superseded. It gets nothing only if there's none, and it changes no partitions or totals.
- A version has at most one claimant, who never changes. That consumer's messages have one BATCH for it, and nobody else's have any.
- A released version's partitions and totals never change. It can be corrected once, unless it's version 1,000,000,000. That creates the next version, empty, and changes no other's partitions or totals. A correction is never undone.
- If a claimed version is corrected, its claimant's messages have exactly one notice of that. There are no other notices.
- The count of versions that are ready, for which memory is set aside, is exact.
- A message is never removed or renumbered.
- A status has the version's true stage, counts and claimant.

One task, the owner, runs every command on the ledger (src/owner.stet, dispatch.stet and room.stet). What follows is proved of its separate steps. That each command goes through those steps, unchanged, is only tested.
- When it runs a declaration, a discard or a correction, it answers `OK` only if the change has been made. A STATUS or a refused command leaves the ledger as it was.
- It turns a command away for lack of memory only if that would add a partition or a version, release a version, or correct a claimed one. If it adds no partition, the size of its version makes no difference.
- It tells the connections whenever a consumer has new messages, with their true number, and whether any version is ready to claim.
- Asked for a range of a consumer's messages, it gives each one once, in order, with the number and text that are shown above. A BATCH has the declared counts.
- With `--data`, it saves commands in groups (src/journal.stet). A group changes the ledger only after the log has confirmed that its commands are saved, in order. None of them then gets `ERR storage`.
- If a group can't be saved, it changes nothing, and the owner goes on only once the log reports that it's sound again.

This holds for the parser (src/protocol.stet), against the rules in grammar.stet:
- A line that spells a command gives that command, with those values. Any other line gives an error that names its first field at fault, and whether that's missing or invalid.

No input can crash the parser, the ledger or the step that runs a command on it, short of running out of memory. That isn't proved of saving, snapshots or loading, or of passing commands and replies to and from the owner.

## What's only tested
The proofs stop at those parts, and nothing is proved of the connections (src/talk.stet, session.stet and board.stet). `stet test --scripts` tests the rest:
- Input is split into lines of a limited size, and each command and its reply pass between the connection and the owner.
- Consumers are woken and get their messages once each, through races, lost or replaced connections and slow readers.
- The consumer who has waited longest is served first.
- The text of `OK` and `ERR` replies, the timeouts and a shutdown are as described.
- A command stays quick on a batch of a million partitions.
- The owner accepts every command that the ledger would, until it's full or a large version would double.
- A full ledger lets in nothing that needs room, even in a group, and what's set aside is enough to claim or withdraw every version that's ready.
- A full ledger can still be emptied, even with every connection in use.
- A full ledger takes a DISCARD, and the memory can be used again.
- A restart brings back the same ledger, from the log or a snapshot, so the rules above hold across restarts. A change that got `ERR storage` doesn't come back.
- With `--data`, every change goes into a group, and so is saved. A command that gets `ERR full` there changes nothing.
- A damaged or busy folder is refused. A full ledger opens, and a restart leaves it the room that it had.
- The folder stays small, and saving and loading are quick.

## The code
These modules are in src/, in the order that a command meets them:
- talk.stet handles a connection, and protocol.stet parses its lines.
- calls.stet passes each request to the one task in owner.stet, which holds the ledger.
- room.stet decides whether there's memory for it. All that leads to `ERR full` for lack of memory is there, and so is the limit for a start.
- With `--data`, the owner saves each group of commands through journal.stet before it runs them. changes.stet has their saved form, and writes a whole ledger as commands, for the snapshots that keep the log short.
- dispatch.stet runs one request on the ledger, whose rules are in ledger.stet, version.stet and feeds.stet. replies.stet words the answer.
- board.stet takes the news, and wakes the consumers' connections in session.stet.

At a start, loading.stet runs the saved commands again. If discards leave it short of memory, it builds the ledger afresh from a snapshot.

Most of the .tests files in src/ run the real server on a simulated network and disk, through helpers.tests, and each is named for its subject. main_model.tests compares what clients hear with a plain model, with and without restarts. races.tests runs producers and consumers at the same time, and crashes.tests does that while the server is killed, loses power or has its disk fail. The scripts in test/ run the built program, for what needs real memory or the largest sizes, and each is named for the rule that it checks.
