// Every version of every batch. Nothing here waits or uses a port.
must not panic

import ./fields { VersionId }
import ./version { Declaration, Totals, Version }

pub type Ledger { versions: Map<VersionId, Version> = Map() }

pub table Refusal | reason: Str {
  unknown         | "there's no such version"
  released        | "a released version can't change"
}

pub type Stage =
  | open      // It hasn't been declared complete.
  | waiting   // Fewer partitions have arrived than were declared.
  | mismatch  // Enough have arrived, but not the right ones, or their rows don't add up.
  | released

pub data Status { stage: Stage, partitions: Size, rows: i128, declared: Totals? }

pub fn Ledger.new() -> Ledger { Ledger {} }

// A batch's first PARTITION or COMPLETE creates its version 1.
pub fn Ledger.declare(edit self, id: VersionId, declaration: Declaration) {
  may_create = id.number == 1 and declaration is not :retract(_)
  if not @versions.has(id) and not may_create { fail Refusal.unknown }
  edit version = @versions.get_or_insert(id, Version())
  if version.is_released {
    if version.agrees_with(declaration) { return }
    fail Refusal.released
  }

  version.declare(declaration)
}

pub fn Ledger.status(self, id: VersionId) -> Status {
  version = @versions.get(id) else fail Refusal.unknown
  Status {
    stage: stage_of(version),
    partitions: version.partitions.size,
    rows: version.arrived_rows,
    declared: version.declared,
  }
}

fn stage_of(version: Version) -> Stage {
  if version.is_released { return :released }
  totals = version.declared else return :open
  if version.partitions.size < totals.partitions { :waiting } else { :mismatch }
}
