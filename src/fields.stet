// The values that commands carry, and their limits.
must not panic

pub const max_name_size = 128
pub const max_version = 1_000_000_000
pub const max_partitions = 1_000_000

// A name is a single word, so it can't break up a line that the server sends.
pub type Name = Text
  where 1 <= it.size <= max_name_size and it.bytes.all(byte => '!' <= byte <= '~')

pub type VersionNumber = Int where 1 <= it <= max_version
pub type Partition = Int where 0 <= it < max_partitions
pub type PartitionCount = Int where 0 <= it <= max_partitions
pub type Rows = Int where it >= 0

// One version of one batch.
pub data VersionId { batch: Name, number: VersionNumber }

// The version that a correction of this one creates.
pub fn VersionId.next(self) -> VersionId? {
  claim match result {
    some(next) => next.batch == @batch and next.number == @number + 1
    none => @number == max_version
  }

  VersionId { batch: @batch, number: try VersionNumber.of(@number + 1) }
}
