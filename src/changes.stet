// The commands that change the ledger, in the form that's saved. Running them again, in order,
// rebuilds it. So the rules for a saved command can't change without a new case for it here.
import ./fields { Name, VersionId }
import ./ledger { Ledger, is_blank_correction }
import ./version { Declaration }

pub type Change =
  | declare(VersionId, List<Declaration>)
  | correct(VersionId)
  | claim_next(Name)
  | discard(VersionId)

// About how many commands a snapshot holds in memory at a time.
pub const piece_size = 1024

// Roughly how many commands it stands for.
pub fn Change.weight(self) -> Size {
  if self is :declare(_, declarations) { declarations.size } else { 1 }
}

// Whether it has a RETRACT or is a DISCARD.
pub fn Change.may_remove(self) -> Bool {
  match self {
    :declare(_, declarations) => declarations.any(declaration => declaration is :retract(_))
    :discard(_) => true
    :correct(_) | :claim_next(_) => false
  }
}

// Passes `emit` changes that build this ledger from an empty one, with nothing that was since
// replaced. A claim takes the oldest version that's ready, so each version is declared only just
// before it's claimed or corrected, and those that are still ready come after all of that.
pub fn snapshot<E>(ledger: Ledger, emit: fn(take Change) fails E) {
  // Claims and notices keep their order, since it numbers the consumers' messages.
  var claims = 0
  for notice in ledger.notices {
    emit_claims(ledger, claims, notice.claims_before, emit)
    emit(:correct(ledger.claimants.key_at(notice.claim_at)))
    claims = notice.claims_before
  }

  emit_claims(ledger, claims, ledger.claimants.size, emit)
  for id in ledger.queue {
    if ledger.stage(id) is :released { emit_version(ledger, id, emit) }
  }

  for id, version in ledger.versions {
    if not version.is_released() { emit_version(ledger, id, emit) }
  }
}

fn emit_claims<E>(ledger: Ledger, from: Int, to: Int, emit: fn(take Change) fails E) {
  for at in from..to {
    emit_version(ledger, ledger.claimants.key_at(at), emit)
    emit(:claim_next(ledger.claimants.value_at(at)))
  }
}

// Versions that were corrected before anyone claimed them have no notice to place them, so they
// come just before the one that they led to.
fn emit_version<E>(ledger: Ledger, id: VersionId, emit: fn(take Change) fails E) {
  var first = id.number
  while first > 1 and not ledger.claimants.has(VersionId { ..id, number: first - 1 }) { first -= 1 }
  for number in first..id.number {
    unclaimed = VersionId { ..id, number }
    emit_declarations(ledger, unclaimed, emit)
    emit(:correct(unclaimed))
  }

  emit_declarations(ledger, id, emit)
}

// The totals come last, or they could release the version before it has all of its partitions.
fn emit_declarations<E>(ledger: Ledger, id: VersionId, emit: fn(take Change) fails E) {
  version = ledger.versions[id]
  if is_blank_correction(id, version) { return }

  var piece = List<Declaration>()
  for number, rows in version.partitions {
    if piece.size == piece_size { emit(:declare(id, replace(edit piece, []))) }
    piece.push(:partition(number, rows))
  }

  if version.tally.declared is some(totals) { piece.push(:complete(totals)) }

  // A blank first version exists only because something was declared of it and then retracted.
  if piece.is_empty() { piece = [:partition(0, 0), :retract(0)] }
  emit(:declare(id, piece))
}
