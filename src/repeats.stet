// Looks for a name that's on the list twice, by the names' hashes, on all cores.
import parallel

pub inline fn hash_of(name: [u8]) -> u64 {
  var hash = u64(name.size)
  for at in 0..name.size by 8 {
    mixed = hash ^ name[at..].load_le64_padded() ^ 0xa076_1d64_78bd_642f
    hash = mixed.mul_high(0x9e37_79b9_7f4a_7c15) ^ (mixed *% 0x9e37_79b9_7f4a_7c15)
  }

  hash
}

// Each core takes a group at a time, so its set stays small.
const group_count = 64

inline fn group_of(hash: u64) -> Int { Int(hash % group_count) }

// One batch's hashes, in order of their groups.
pub type Hashes { sorted: List<u64>, starts: [Int; group_count + 1] }

pub fn Hashes.new(hashes: [u64]) -> Hashes {
  var starts = [0; group_count + 1], sorted = List.filled(hashes.size, u64(0))
  for hash in hashes { starts[group_of(hash)] += 1 }
  for group in 1..=group_count { starts[group] += starts[group - 1] }

  // Each group is filled from its end, back to its start.
  for hash in hashes {
    starts[group_of(hash)] -= 1
    sorted[starts[group_of(hash)]] = hash
  }

  Hashes { sorted, starts }
}

fn has_repeat_in(batches: [Hashes], first_group: Int, end_group: Int) -> Bool {
  var seen = Set<u64>()
  for Hashes { sorted, starts } in batches {
    for hash in sorted[starts[first_group]..starts[end_group]] {
      if not seen.add(hash) { return true }
    }
  }

  false
}

pub fn has_repeat(batches: [Hashes]) -> Bool {
  if batches.size == 1 { return has_repeat_in(batches, 0, group_count) }
  parallel.filled_by(group_count, group => has_repeat_in(batches, group, group + 1)).has(true)
}
