// One version of a batch: what producers have declared about it, and whether that releases it.
must not panic

import ./fields { max_partitions, Partition, PartitionCount, Rows }

// What a producer says that the whole version holds. Its partitions are numbered from 0.
pub data Totals { partitions: PartitionCount, rows: Rows }

pub type Declaration = partition(Partition, Rows) | complete(Totals) | retract(Partition)

pub type Version {
  pub readonly partitions: Map<Partition, Rows> = Map(),
  pub readonly tally: Tally = Tally {},
}
  claim @tally.sums_up(@partitions)

  // A version is released exactly when its partitions are the declared ones, and their rows add up.
  claim @tally.is_released == (@tally.declared is some(totals) and adds_up(@partitions, totals))
  claim if @tally.is_released {
    @tally.declared is some(totals) and @partitions.size == totals.partitions
  }

spec fn adds_up(partitions: Map<Partition, Rows>, totals: Totals) -> Bool {
  none_missing = every number in 0..totals.partitions { partitions.has(number) }
  none_extra = every number, _ in partitions { number < totals.partitions }
  none_missing and none_extra and partitions.values().sum() == totals.rows
}

pub spec fn Version.is_blank(self) -> Bool { @partitions.size == 0 and @tally.declared is none }

// Whether this is `before` with the declaration recorded, and nothing else changed.
pub spec fn Version.records(self, before: Version, declaration: Declaration) -> Bool {
  has_totals = @tally.declared
    == if declaration is :complete(totals) { totals } else { before.tally.declared }
  has_totals and every number: Partition {
    @partitions.get(number) == match declaration {
      :partition(named, rows) if named == number => rows
      :retract(named) if named == number => none
      else => before.partitions.get(number)
    }
  }
}

// Whether the declaration would add a partition, or release the version.
pub spec fn Version.would_grow(self, declaration: Declaration) -> Bool {
  not @is_released() and grows(@partitions, @tally.declared, declaration)
}

spec fn grows(
  partitions: Map<Partition, Rows>,
  declared: Totals?,
  declaration: Declaration,
) -> Bool {
  if declaration is :partition(number, _) and not partitions.has(number) { return true }
  totals = if declaration is :complete(latest) { latest } else { declared }
  totals is some(expected) and adds_up(partitions_after(partitions, declaration), expected)
}

// Only proofs call this, so the copy is never made. They have to know that it returns.
fn partitions_after(
  partitions: Map<Partition, Rows>,
  declaration: Declaration,
) -> Map<Partition, Rows> {
  claim never panics
  claim terminates

  proof pigeonhole_in_range(partitions.keys(), number => number, 0, max_partitions)
  var after = copy partitions
  match declaration {
    :partition(number, rows) => after[number] = rows
    :complete(_) => {}
    :retract(number) => _ = after.swap_remove(number)
  }

  after
}

pub fn Version.new() -> Version {
  claim result.is_blank()

  Version {}
}

pub fn Version.is_released(self) -> Bool {
  claim result == (@tally.declared is some(totals) and adds_up(@partitions, totals))

  @tally.is_released
}

pub fn Version.has_declarations(self) -> Bool {
  claim result == not @is_blank()

  not @partitions.is_empty() or @tally.declared is not none
}

// Returns whether the declaration says only what the version already does, as a retry would.
pub fn Version.agrees_with(self, declaration: Declaration) -> Bool {
  claim result == @records(self, declaration)

  match declaration {
    :partition(number, rows) => @partitions.get(number) == rows
    :complete(totals) => @tally.declared == totals
    :retract(number) => not @partitions.has(number)
  }
}

// A later declaration replaces an earlier one, so a job that got its count wrong can be run again.
pub fn Version.declare(edit self, declaration: Declaration) {
  proved require not @is_released()
  claim @records(old self, declaration)
  claim (old self).would_grow(declaration)
    == (@partitions.size > (old @partitions).size or @is_released())

  spec before = @partitions
  earlier: Rows? = match declaration {
    :partition(number, rows) => @partitions.put(number, rows)
    :complete(_) => none
    :retract(number) => @partitions.swap_remove(number)
  }

  @tally = @tally.after(declaration, earlier, proof_only(before))
}

// ## Drafts

// A version as it would be after some declarations, without a copy of its partitions.
pub type Draft {
  original: read Map<Partition, Rows>,
  changed: Map<Partition, Rows?> = Map(),  // A retracted partition has none.
  partitions: ProofOnly<Map<Partition, Rows>>,
  tally: Tally,
}
  claim every number: Partition {
    @partitions.get(number) == rows_in(@original, @changed, number)
  }
  claim @tally.sums_up(@partitions)

fn rows_in(
  original: Map<Partition, Rows>,
  changed: Map<Partition, Rows?>,
  number: Partition,
) -> Rows? {
  if changed.get(number) is some(latest) { latest } else { original.get(number) }
}

pub fn Version.draft(self) -> Draft {
  Draft { original: @partitions, partitions: proof_only(@partitions), tally: @tally }
}

// The declaration would add a partition, or release the version.
pub data WouldGrow {}

pub fn Draft.declare_without_growth(edit self, declaration: Declaration) fails WouldGrow {
  claim fails == grows(old @partitions, old @tally.declared, declaration)
  claim if fails { identical(self, old self) }

  earlier: Rows? = match declaration {
    :partition(number, _) | :retract(number) => rows_in(@original, @changed, number)
    :complete(_) => none
  }

  tally = @tally.after(declaration, earlier, @partitions)
  if tally.count > @tally.count or tally.is_released { fail WouldGrow {} }

  @tally = tally
  @partitions = proof_only(partitions_after(@partitions, declaration))
  match declaration {
    :partition(number, rows) => @changed[number] = rows
    :complete(_) => {}
    :retract(number) => if earlier is not none { @changed[number] = none }
  }
}

// ## Running totals

// Enough to tell whether a version is released, without a look at each of its partitions.
pub type Tally {
  count: u32 = 0,  // An Int would make every version larger.
  pub readonly rows: i128 = 0,
  number_sum: Int = 0,  // The partitions' numbers, added up.
  pub readonly declared: Totals? = none,
  is_released: Bool = false,
}

spec fn Tally.sums_up(self, partitions: Map<Partition, Rows>) -> Bool {
  @count == partitions.size
    and @rows == partitions.values().sum()
    and @number_sum == partitions.keys().sum()
}

// `earlier` is the rows that the declaration's partition had until now, if it had arrived.
fn Tally.after(
  self,
  declaration: Declaration,
  earlier: Rows?,
  partitions: ProofOnly<Map<Partition, Rows>>,
) -> Tally {
  proved require @sums_up(partitions)
  proved require if declaration is :partition(number, _) | :retract(number) {
    earlier == partitions.get(number)
  }

  claim result.sums_up(partitions_after(partitions, declaration))
  claim result.declared == if declaration is :complete(totals) { totals } else { @declared }
  claim result.is_released
    == (result.declared is some(totals)
      and adds_up(partitions_after(partitions, declaration), totals))

  proof sum_bounds(partitions.values(), rows => rows, 0, Int.max_value())

  // There are at most a million partitions, which is why neither sum can overflow.
  proof pigeonhole_in_range(partitions.keys(), number => number, 0, max_partitions)

  var tally = self
  match declaration {
    :partition(number, rows) => {
      if earlier is none {
        tally.count += 1
        tally.number_sum += number
      }

      tally.rows += i128(rows) - (earlier else 0)
    }
    :complete(totals) => tally.declared = totals
    :retract(number) => if earlier is some(rows) {
      tally.count -= 1
      tally.number_sum -= number
      tally.rows -= rows
    }
  }

  tally.is_released = tally.matches_declared(proof_only(partitions_after(partitions, declaration)))
  tally
}

fn Tally.matches_declared(self, partitions: ProofOnly<Map<Partition, Rows>>) -> Bool {
  proved require @sums_up(partitions)
  claim result == (@declared is some(totals) and adds_up(partitions, totals))

  totals = @declared else return false

  // With none extra, there are as many as declared exactly when none is missing.
  spec numbers = partitions.keys()
  prove if (every number, _ in partitions { number < totals.partitions })
      and partitions.size == totals.partitions {
    every number in 0..totals.partitions { partitions.has(number) }
  } by {
    pigeonhole_in_range(numbers, number => number, 0, totals.partitions)
  }

  prove if adds_up(partitions, totals) { partitions.size == totals.partitions } by {
    pigeonhole_in_range(numbers, number => number, 0, totals.partitions)
    pigeonhole(range_list(0, totals.partitions), number => number, numbers)
  }

  proof least_sum(numbers)

  due = totals.partitions
  @count == due and @rows == totals.rows and @number_sum == due * (due - 1) / 2
}

// Of all sets of n partition numbers, 0 to n - 1 has the least sum, and no other ties with it. So
// the sum shows whether a version has the right ones, without a look at each.
proof fn least_sum(numbers: [Partition]) {
  require numbers.all_distinct(number => number)
  decreases numbers.size

  spec count = numbers.size
  claim 2 * numbers.sum() >= count * (count - 1)
  claim (2 * numbers.sum() == count * (count - 1)) == every number in numbers { number < count }

  if numbers.find_max_by(number => number) is some(at) {
    pigeonhole_in_range(numbers, number => number, 0, numbers[at] + 1)
    spec rest = numbers[..at] + numbers[at + 1..]
    least_sum(rest)
  }
}
