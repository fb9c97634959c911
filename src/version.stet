// One version of a batch: the partitions that have arrived.
must not panic

import ./fields { Partition, Rows }

pub type Version { pub readonly rows: Map<Partition, Rows> = Map() }

pub fn Version.new() -> Version { Version {} }

// A job that's run again declares its partition again, and the later count stands.
pub fn Version.put_partition(edit self, partition: Partition, rows: Rows) {
  @rows[partition] = rows
}
