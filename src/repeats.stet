// Looks for a name that's on the list twice, by the names' hashes, on all cores.
import parallel

pub inline fn hash_of(name: [u8]) -> u64 {
  var hash = u64(name.size)
  for at in 0..name.size by 8 {
    mixed = hash ^ name[at..].load_le64_padded() ^ 0xa076_1d64_78bd_642f
    hash = mixed.mul_high(0x9e37_79b9_7f4a_7c15) ^ (mixed *% 0x9e37_79b9_7f4a_7c15)
  }

  hash
}

// Each core takes a group at a time, so its set stays small.
const group_count = 64

inline fn group_of(hash: u64) -> Int { Int(hash % group_count) }

// One batch's hashes, in order of their groups.
pub type Hashes {
  sorted: List<u64>,
  starts: [Int; group_count + 1],
  pub readonly listed: ProofOnly<List<u64>>,
}
  claim every group in 0..=group_count { @starts[group] == count_below(@listed, group) }
  claim @sorted.size == @listed.size
  claim every hash: u64 {
    @sorted[
      count_below(@listed, group_of(hash))..count_below(@listed, group_of(hash) + 1)
    ].count_of(hash) == @listed.count_of(hash)
  }

spec fn count_in(hashes: [u64], group: Int) -> Int { hashes.count(hash => group_of(hash) == group) }

spec fn count_below(hashes: [u64], group: Int) -> Int {
  hashes.count(hash => group_of(hash) < group)
}

proof fn counts_rise(hashes: [u64], lower: Int, higher: Int) {
  require lower < higher
  claim count_below(hashes, lower) + count_in(hashes, lower)
    == count_below(hashes, lower + 1)
    <= count_below(hashes, higher)
}

pub fn Hashes.new(hashes: [u64]) -> Hashes {
  claim result.listed == hashes

  var starts = [0; group_count + 1], sorted = List.filled(hashes.size, u64(0))
  for i, hash in hashes {
    invariant every group in 0..=group_count { starts[group] == count_in(hashes[..i], group) }

    starts[group_of(hash)] += 1
  }

  for group in 1..group_count + 1 {
    invariant every done in 0..group { starts[done] == count_below(hashes, done + 1) }
    invariant every later in group..=group_count { starts[later] == count_in(hashes, later) }

    proof counts_rise(hashes, group, group + 1)
    starts[group] += starts[group - 1]
  }

  // Each group is filled from its end, back to its start.
  for i, hash in hashes {
    invariant sorted.size == hashes.size
    invariant every group in 0..=group_count {
      starts[group] == count_below(hashes, group + 1) - count_in(hashes[..i], group)
        and starts[group] >= count_below(hashes, group)
    }

    invariant every value: u64 {
      sorted[starts[group_of(value)]..count_below(hashes, group_of(value) + 1)].count_of(value)
        == hashes[..i].count_of(value)
    }

    spec (before, earlier) = (sorted, starts)
    proof counts_rise(hashes, group_of(hash), group_of(hash) + 1)
    prove count_in(hashes[..i], group_of(hash)) < count_in(hashes, group_of(hash))
    starts[group_of(hash)] -= 1
    sorted[starts[group_of(hash)]] = hash
    prove every value: u64 {
      sorted[starts[group_of(value)]..count_below(hashes, group_of(value) + 1)].count_of(value)
        == hashes[..i + 1].count_of(value)
    } by {
      spec (own, other) = (group_of(value), group_of(hash))
      spec end = count_below(hashes, own + 1)
      if own == other {
        prove sorted[starts[own]..end] == [hash] + before[earlier[own]..end]
      } else {
        counts_rise(hashes, min(own, other), max(own, other))
        prove sorted[starts[own]..end] == before[earlier[own]..end]
      }
    }
  }

  prove every group in 0..=group_count { starts[group] == count_below(hashes, group) } by {
    counts_rise(hashes, group, group + 1)
  }

  Hashes { sorted, starts, listed: proof_only(hashes) }
}

pub spec fn count_in_all(batches: [Hashes], hash: u64) -> Int {
  batches.sum(batch => batch.listed.count_of(hash))
}

proof fn groups_have_their_hashes(batch: Hashes, first_group: Int, end_group: Int, hash: u64) {
  require 0 <= first_group <= group_of(hash) < end_group <= group_count
  claim batch.starts[first_group] <= batch.starts[end_group]
  claim batch.listed.count_of(hash)
    <= batch.sorted[batch.starts[first_group]..batch.starts[end_group]].count_of(hash)

  spec group = group_of(hash)
  if first_group < group { counts_rise(batch.listed, first_group, group) }
  counts_rise(batch.listed, group, end_group)
}

fn has_repeat_in(batches: [Hashes], first_group: Int, end_group: Int) -> Bool {
  require 0 <= first_group < end_group <= group_count
  claim every value: u64 {
    if not result and first_group <= group_of(value) < end_group {
      count_in_all(batches, value) <= 1
    }
  }

  var seen = Set<u64>()
  for i, batch in batches {
    hashes = batch.sorted[batch.starts[first_group]..batch.starts[end_group]]
    for n, hash in hashes {
      invariant every value: u64 {
        if first_group <= group_of(value) < end_group {
          count_in_all(batches[..i], value) + hashes[..n].count_of(value) <= Int(seen.has(value))
        }
      }

      if not seen.add(hash) { return true }
    }

    prove every value: u64 {
      if first_group <= group_of(value) < end_group {
        batch.listed.count_of(value) <= hashes.count_of(value)
      }
    } by {
      if first_group <= group_of(value) < end_group {
        groups_have_their_hashes(batch, first_group, end_group, value)
      }
    }
  }

  false
}

pub fn has_repeat(batches: [Hashes]) -> Bool {
  // No repeat is missed, within a batch or between two.
  claim every hash: u64 {
    if not result { count_in_all(batches, hash) <= 1 }
  }

  if batches.size == 1 { return has_repeat_in(batches, 0, group_count) }
  parallel.filled_by(group_count, group => has_repeat_in(batches, group, group + 1)).has(true)
}
