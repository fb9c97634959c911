// Builds the ledger from its folder at a start, within the memory limit.
import error
import ./changes { Change }
import ./dispatch { answer }
import ./journal { Found }
import ./ledger { Ledger }
import ./room

// Runs the saved changes again, which also posts their news on the board. The folder stays locked.
pub fn load(folder: Path) -> (Ledger, Found) {
  var ledger = Ledger(), has_gaps = false
  found = journal.read(folder, change => {
    replay(edit ledger, change)
    if change.may_free_a_table() { has_gaps = true }
    make_fit(edit ledger, edit has_gaps, folder, spare_bytes: 0)
  })

  make_fit(edit ledger, edit has_gaps, folder, spare_bytes: room.bytes_for_claims(ledger))
  (ledger, found)
}

// Memory that a discard frees between other versions still counts as used, and a replay can leave
// more of those gaps than the first run did. A ledger that's built afresh has none.
fn make_fit(edit ledger: Ledger, edit has_gaps: Bool, folder: Path, spare_bytes: Int) {
  if room.fits_at_start(spare_bytes) { return }
  if has_gaps {
    sparse = replace(edit ledger, Ledger())
    journal.rebuild(folder, sparse, change => replay(edit ledger, change)) catch e {
      fail error.other("it couldn't be rebuilt to fit in memory: {e}")
    }

    has_gaps = false
  }

  if not room.fits_at_start(spare_bytes) {
    fail error.other("its ledger needs a higher memory limit (STET_MEMORY)")
  }
}

// A saved change goes the same way as the request that it came from.
pub fn replay(edit ledger: Ledger, change: Change) {
  match change {
    :declare(id, declarations) => for declaration in declarations {
      _ = answer(edit ledger, :act(id, :declare(declaration)))

      // Discarding an emptied version frees its table, but changes nothing, so it may not have been
      // saved. It's done here, in case the later changes needed that room.
      if declaration is :retract(_) and not ledger.would_discard(id) {
        _ = answer(edit ledger, :act(id, :discard))
      }
    }
    :discard(id) => _ = answer(edit ledger, :act(id, :discard))
    :correct(id) => _ = answer(edit ledger, :act(id, :correct))
    :claim_next(consumer) => _ = answer(edit ledger, :claim_next(consumer))
  }
}
