// Builds the ledger from its folder at a start, within the memory limit.
import error
import ./changes { Change }
import ./dispatch { answer }
import ./journal { Found }
import ./ledger { Ledger }
import ./room

// Runs the saved changes again, which also posts their news on the board. The folder stays locked.
pub fn load(folder: Path) -> (Ledger, Found) {
  var ledger = Ledger(), has_gaps = false
  found = journal.read(folder, change => {
    replay(edit ledger, change)
    if change.may_remove() { has_gaps = true }
    make_fit(edit ledger, edit has_gaps, folder, spare_bytes: 0)
  })

  make_fit(edit ledger, edit has_gaps, folder, spare_bytes: room.bytes_for_claims(ledger))
  (ledger, found)
}

// Memory that a RETRACT leaves in a table, or that a discard frees between other versions, still
// counts as used. A replay can leave more of those gaps than the first run did, but a ledger that's
// built afresh has none.
fn make_fit(edit ledger: Ledger, edit has_gaps: Bool, folder: Path, spare_bytes: Int) {
  if room.fits_at_start(spare_bytes) { return }
  if has_gaps {
    sparse = replace(edit ledger, Ledger())
    journal.rebuild(folder, sparse, change => replay(edit ledger, change)) catch e {
      fail error.other("it couldn't be rebuilt to fit in memory: {e}")
    }

    has_gaps = false
  }

  if not room.fits_at_start(spare_bytes) {
    fail error.other("its ledger needs a higher memory limit (STET_MEMORY)")
  }
}

// Runs a saved change as the request that it came from, and frees any correction's table that this
// empties. A DISCARD may have freed it in the first run, and made room for the later changes, but
// that one changed nothing else, so it needn't have been saved.
pub fn replay(edit ledger: Ledger, change: Change) {
  match change {
    :declare(id, declarations) => for declaration in declarations {
      _ = answer(edit ledger, :act(id, :declare(declaration)))
      if declaration is :retract(_) { ledger.free_table_if_blank(id) }
    }
    :discard(id) => _ = answer(edit ledger, :act(id, :discard))
    :correct(id) => _ = answer(edit ledger, :act(id, :correct))
    :claim_next(consumer) => _ = answer(edit ledger, :claim_next(consumer))
  }
}
