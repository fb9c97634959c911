// One version of a batch: what producers have declared about it, and whether that releases it.
must not panic

import ./fields { max_partitions, Partition, PartitionCount, Rows }

// What a producer says that the whole version holds. Its partitions are numbered from 0.
pub data Totals { partitions: PartitionCount, rows: Rows }

pub type Declaration = partition(Partition, Rows) | complete(Totals) | retract(Partition)

pub type Version {
  pub readonly partitions: Map<Partition, Rows> = Map(),
  pub readonly arrived_rows: i128 = 0,
  number_sum: Int = 0,  // The partitions' numbers, added up.
  pub readonly declared: Totals? = none,
  pub readonly is_released: Bool = false,
}
  claim @arrived_rows == @partitions.values().sum()
  claim @number_sum == @partitions.keys().sum()

  // A version is released exactly when its partitions are the declared ones, and their rows add up.
  claim @is_released == (@declared is some(totals) and adds_up(@partitions, totals))
  claim if @is_released {
    @declared is some(totals) and @partitions.size == totals.partitions
  }

spec fn adds_up(partitions: Map<Partition, Rows>, totals: Totals) -> Bool {
  none_missing = every number in 0..totals.partitions { partitions.has(number) }
  none_extra = every number, _ in partitions { number < totals.partitions }
  none_missing and none_extra and partitions.values().sum() == totals.rows
}

pub spec fn Version.is_blank(self) -> Bool { @partitions.size == 0 and @declared is none }

// Whether this is `before` with the declaration recorded, and nothing else changed.
pub spec fn Version.records(self, before: Version, declaration: Declaration) -> Bool {
  has_totals = @declared == if declaration is :complete(totals) { totals } else { before.declared }
  has_totals and every number: Partition {
    @partitions.get(number) == match declaration {
      :partition(named, rows) if named == number => rows
      :retract(named) if named == number => none
      else => before.partitions.get(number)
    }
  }
}

// Whether the declaration would add a partition, or release the version.
pub spec fn Version.would_grow(self, declaration: Declaration) -> Bool {
  not @is_released and grows(@partitions, @declared, declaration)
}

spec fn grows(
  partitions: Map<Partition, Rows>,
  declared: Totals?,
  declaration: Declaration,
) -> Bool {
  if declaration is :partition(number, _) and not partitions.has(number) { return true }
  totals = if declaration is :complete(latest) { latest } else { declared }
  totals is some(expected) and adds_up(partitions_after(partitions, declaration), expected)
}

// Only proofs call this, so the copy is never made.
fn partitions_after(
  partitions: Map<Partition, Rows>,
  declaration: Declaration,
) -> Map<Partition, Rows> {
  var after = copy partitions
  match declaration {
    :partition(number, rows) => after[number] = rows
    :complete(_) => {}
    :retract(number) => _ = after.swap_remove(number)
  }

  after
}

pub fn Version.new() -> Version {
  claim result.is_blank()

  Version {}
}

pub fn Version.has_declarations(self) -> Bool {
  claim result == not @is_blank()

  not @partitions.is_empty() or @declared is not none
}

// Returns whether the declaration says only what the version already does, as a retry would.
pub fn Version.agrees_with(self, declaration: Declaration) -> Bool {
  claim result == @records(self, declaration)

  match declaration {
    :partition(number, rows) => @partitions.get(number) == rows
    :complete(totals) => @declared == totals
    :retract(number) => not @partitions.has(number)
  }
}

// A later declaration replaces an earlier one, so a job that got its count wrong can be run again.
pub fn Version.declare(edit self, declaration: Declaration) {
  proved require not @is_released
  claim @records(old self, declaration)
  claim (old self).would_grow(declaration)
    == (@partitions.size > (old @partitions).size or @is_released)

  proof sum_bounds(@partitions.values(), rows => rows, 0, Int.max_value())

  // There are at most a million partitions, which is why neither sum can overflow.
  proof pigeonhole_in_range(@partitions.keys(), number => number, 0, max_partitions)

  match declaration {
    :partition(number, rows) => {
      if not @partitions.has(number) { @number_sum += number }
      @arrived_rows += i128(rows) - (@partitions.get(number) else 0)
      @partitions[number] = rows
    }
    :complete(totals) => @declared = totals
    :retract(number) => if @partitions.swap_remove(number) is some(rows) {
      @number_sum -= number
      @arrived_rows -= rows
    }
  }

  @is_released = @declared is some(totals)
    and matches(proof_only(@partitions), @partitions.size, @number_sum, @arrived_rows, totals)
}

// A version as it would be after some declarations, without a copy of its partitions.
pub type Draft {
  original: read Map<Partition, Rows>,
  changed: Map<Partition, Rows?> = Map(),  // A retracted partition has none.
  partitions: ProofOnly<Map<Partition, Rows>>,
  size: Size,
  arrived_rows: i128,
  number_sum: Int,
  declared: Totals?,
}
  claim every number: Partition {
    @partitions.get(number) == rows_in(@original, @changed, number)
  }
  claim @size == @partitions.size
  claim @arrived_rows == @partitions.values().sum()
  claim @number_sum == @partitions.keys().sum()

fn rows_in(
  original: Map<Partition, Rows>,
  changed: Map<Partition, Rows?>,
  number: Partition,
) -> Rows? {
  if changed.get(number) is some(latest) { latest } else { original.get(number) }
}

pub fn Version.draft(self) -> Draft {
  Draft {
    original: @partitions,
    partitions: proof_only(@partitions),
    size: @partitions.size,
    arrived_rows: @arrived_rows,
    number_sum: @number_sum,
    declared: @declared,
  }
}

// Returns false if the declaration would add a partition or release the version. The draft is of no
// use after that.
pub fn Draft.declare(edit self, declaration: Declaration) -> Bool {
  claim result == not grows(old @partitions, old @declared, declaration)

  proof sum_bounds(@partitions.values(), rows => rows, 0, Int.max_value())
  proof pigeonhole_in_range(@partitions.keys(), number => number, 0, max_partitions)

  match declaration {
    :partition(number, rows) => {
      earlier = rows_in(@original, @changed, number) else return false
      @arrived_rows += i128(rows) - earlier
      @changed[number] = rows
    }
    :complete(totals) => @declared = totals
    :retract(number) => if rows_in(@original, @changed, number) is some(rows) {
      @size -= 1
      @number_sum -= number
      @arrived_rows -= rows
      @changed[number] = none
    }
  }

  @partitions = proof_only(partitions_after(@partitions, declaration))
  totals = @declared else return true
  not matches(@partitions, @size, @number_sum, @arrived_rows, totals)
}

fn matches(
  partitions: ProofOnly<Map<Partition, Rows>>,
  size: Size,
  number_sum: Int,
  arrived_rows: i128,
  totals: Totals,
) -> Bool {
  proved require size == partitions.size
  proved require number_sum == partitions.keys().sum()
  proved require arrived_rows == partitions.values().sum()
  claim result == adds_up(partitions, totals)

  // With none extra, there are as many as declared exactly when none is missing.
  spec numbers = partitions.keys()
  prove if (every number, _ in partitions { number < totals.partitions })
      and partitions.size == totals.partitions {
    every number in 0..totals.partitions { partitions.has(number) }
  } by {
    pigeonhole_in_range(numbers, number => number, 0, totals.partitions)
  }

  prove if adds_up(partitions, totals) { partitions.size == totals.partitions } by {
    pigeonhole_in_range(numbers, number => number, 0, totals.partitions)
    pigeonhole(range_list(0, totals.partitions), number => number, numbers)
  }

  proof least_sum(numbers)

  count = totals.partitions
  size == count and arrived_rows == totals.rows and number_sum == count * (count - 1) / 2
}

// Of all sets of n partition numbers, 0 to n - 1 has the least sum, and no other ties with it. So
// the sum shows whether a version has the right ones, without a look at each.
proof fn least_sum(numbers: [Partition]) {
  require numbers.all_distinct(number => number)
  decreases numbers.size

  spec count = numbers.size
  claim 2 * numbers.sum() >= count * (count - 1)
  claim (2 * numbers.sum() == count * (count - 1)) == every number in numbers { number < count }

  if numbers.find_max_by(number => number) is some(at) {
    pigeonhole_in_range(numbers, number => number, 0, numbers[at] + 1)
    spec rest = numbers[..at] + numbers[at + 1..]
    least_sum(rest)
  }
}
