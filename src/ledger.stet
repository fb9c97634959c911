// Every version of every batch. Nothing here waits or uses a port.
must not panic

import ./fields { Partition, Rows, VersionId }
import ./version { Version }

pub type Ledger { versions: Map<VersionId, Version> = Map() }

pub type Refusal = unknown

pub fn Ledger.new() -> Ledger { Ledger {} }

// A batch's first declaration creates its version 1.
pub fn Ledger.put_partition(edit self, id: VersionId, partition: Partition, rows: Rows) {
  if id.number > 1 and not @versions.has(id) { fail Refusal.unknown }
  @versions.get_or_insert(id, Version()).put_partition(partition, rows)
}
