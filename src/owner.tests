import sim
import tasks { StopReport }
import ./version { Totals }

with Requests = mailbox.new(), Board = board.new()

fn hand_ann_a_batch() {
  empty = Totals { partitions: 0, rows: 0 }
  _ = act(VersionId { batch: "a", number: 1 }, :declare(:complete(empty)))
  expect claim_next("ann") is :claimed
}

test "a caller that asks for messages that don't exist is stopped, and the ledger lives on" {
  sim.allow_panics(1)
  (from, to) = each((0, 2), (-1, 1), (1, 0))
  tasks.cancel_when(
    () => {
      hand_ann_a_batch()
      expect tasks.isolated(() => read_feed("ann", from, to)) fails StopReport {
        reason: :panic,
        ..,
      }

      expect read_feed("ann", 0, 1) == "BATCH 1 a 1 partitions=0 rows=0\n"
    },
    () => {
      var keeper = in_memory()
      keeper.run()
    },
  )
}
