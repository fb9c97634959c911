// One version of a batch: what producers have declared about it, and whether that releases it.
must not panic

import ./fields { max_partitions, Partition, PartitionCount, Rows }

// What a producer says that the whole version holds. Its partitions are numbered from 0.
pub data Totals { partitions: PartitionCount, rows: Rows }

pub type Declaration = partition(Partition, Rows) | complete(Totals) | retract(Partition)

pub type Version {
  pub readonly partitions: Map<Partition, Rows> = Map(),
  pub readonly arrived_rows: i128 = 0,
  number_sum: Int = 0,  // The partitions' numbers, added up.
  pub readonly declared: Totals? = none,
  pub readonly is_released: Bool = false,
}
  claim @arrived_rows == @partitions.values().sum()
  claim @number_sum == @partitions.keys().sum()

  // A version is released exactly when its partitions are the declared ones, and their rows add up.
  claim @is_released == (@declared is some(totals) and adds_up(@partitions, totals))
  claim if @is_released {
    @declared is some(totals) and @partitions.size == totals.partitions
  }

spec fn adds_up(partitions: Map<Partition, Rows>, totals: Totals) -> Bool {
  none_missing = every number in 0..totals.partitions { partitions.has(number) }
  none_extra = every number, _ in partitions { number < totals.partitions }
  none_missing and none_extra and partitions.values().sum() == totals.rows
}

pub spec fn Version.is_blank(self) -> Bool { @partitions.size == 0 and @declared is none }

// Whether this is `before` with the declaration recorded, and nothing else changed.
pub spec fn Version.records(self, before: Version, declaration: Declaration) -> Bool {
  has_totals = @declared == if declaration is :complete(totals) { totals } else { before.declared }
  has_totals and every number: Partition {
    @partitions.get(number) == match declaration {
      :partition(named, rows) if named == number => rows
      :retract(named) if named == number => none
      else => before.partitions.get(number)
    }
  }
}

pub fn Version.new() -> Version {
  claim result.is_blank()

  Version {}
}

pub fn Version.has_declarations(self) -> Bool {
  claim result == not @is_blank()

  not @partitions.is_empty() or @declared is not none
}

// Returns whether the declaration says only what the version already does, as a retry would.
pub fn Version.agrees_with(self, declaration: Declaration) -> Bool {
  claim result == @records(self, declaration)

  match declaration {
    :partition(number, rows) => @partitions.get(number) == rows
    :complete(totals) => @declared == totals
    :retract(number) => not @partitions.has(number)
  }
}

// A later declaration replaces an earlier one, so a job that got its count wrong can be run again.
pub fn Version.declare(edit self, declaration: Declaration) {
  proved require not @is_released
  claim @records(old self, declaration)

  proof sum_bounds(@partitions.values(), rows => rows, 0, Int.max_value())

  // There are at most a million partitions, which is why neither sum can overflow.
  proof pigeonhole_in_range(@partitions.keys(), number => number, 0, max_partitions)

  match declaration {
    :partition(number, rows) => {
      if not @partitions.has(number) { @number_sum += number }
      @arrived_rows += i128(rows) - (@partitions.get(number) else 0)
      @partitions[number] = rows
    }
    :complete(totals) => @declared = totals
    :retract(number) => if @partitions.swap_remove(number) is some(rows) {
      @number_sum -= number
      @arrived_rows -= rows
    }
  }

  @is_released =
    @declared is some(totals) and matches(@partitions, @number_sum, @arrived_rows, totals)
}

fn matches(
  partitions: Map<Partition, Rows>,
  number_sum: Int,
  arrived_rows: i128,
  totals: Totals,
) -> Bool {
  proved require number_sum == partitions.keys().sum()
  proved require arrived_rows == partitions.values().sum()
  claim result == adds_up(partitions, totals)

  // With none extra, there are as many as declared exactly when none is missing.
  spec numbers = partitions.keys()
  prove if (every number, _ in partitions { number < totals.partitions })
      and partitions.size == totals.partitions {
    every number in 0..totals.partitions { partitions.has(number) }
  } by {
    pigeonhole_in_range(numbers, number => number, 0, totals.partitions)
  }

  prove if adds_up(partitions, totals) { partitions.size == totals.partitions } by {
    pigeonhole_in_range(numbers, number => number, 0, totals.partitions)
    pigeonhole(range_list(0, totals.partitions), number => number, numbers)
  }

  proof least_sum(numbers)

  count = totals.partitions
  partitions.size == count and arrived_rows == totals.rows and number_sum == count * (count - 1) / 2
}

// Of all sets of n partition numbers, 0 to n - 1 has the least sum, and no other ties with it. So
// the sum shows whether a version has the right ones, without a look at each.
proof fn least_sum(numbers: [Partition]) {
  require numbers.all_distinct(number => number)
  decreases numbers.size

  spec count = numbers.size
  claim 2 * numbers.sum() >= count * (count - 1)
  claim (2 * numbers.sum() == count * (count - 1)) == every number in numbers { number < count }

  if numbers.find_max_by(number => number) is some(at) {
    pigeonhole_in_range(numbers, number => number, 0, numbers[at] + 1)
    spec rest = numbers[..at] + numbers[at + 1..]
    least_sum(rest)
  }
}
