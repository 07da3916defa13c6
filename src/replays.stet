// Replays every batch within the range, in the time that the cores would spend waiting to print.
// The list of risks and the table of clearances are about as long as each other, so half of the
// batches are replayed during each.
import ./advice { Range }
import ./batch { Batch }
import ./forecast { Held, Replay }
import ./output
import ./sorption { Humidity }

// Each batch has come through these hours, with their air held within this range.
pub spec fn are_of(replayed: [Replay], batches: [Batch], hours: [Humidity], range: Range) -> Bool {
  replayed.size == batches.size and every i in 0..batches.size {
    replayed[i].is_of(batches[i], advice.held_air(hours, range), range)
  }
}

// Half of the batches, by whether their numbers are even or odd.
pub type Half = even | odd

// A batch has its replay just if it's in this half, and there's a range to replay it in.
spec fn is_due(found: Replay?, half: Half, i: Int, batch: Batch, held: Held?) -> Bool {
  (found is not none) == (i % 2 == Int(half) and held is not none)
    and if found is some(replay) {
      held is some(within) and replay.is_of(batch, within.weather.air(), within.range)
    }
}

fn replay_if_in(half: Half, i: Size, batch: Batch, held: Held?) -> Replay? {
  claim is_due(result, half, i, batch, held)

  if i % 2 == Int(half) { forecast.replay(batch, try held) } else { none }
}

// Each replay is returned in its batch's place.
pub fn while_printing(
  half: Half,
  batches: [Batch],
  held: Held?,
  lines: concurrent fn(Size) -> List<u8>,
) -> List<Replay?> {
  claim if succeeds {
    result.size == batches.size
      and every i in 0..batches.size { is_due(result[i], half, i, batches[i], held) }
  }

  output.print_while(batches.size, lines, i => replay_if_in(half, i, batches[i], held))
}

pub fn joined(even: [Replay?], odd: [Replay?]) -> List<Replay> {
  // Each batch was replayed exactly once.
  proved require even.size == odd.size
  proved require every i in 0..even.size { (even[i] is none) != (odd[i] is none) }

  List.filled_by(even.size, i => even[i] else odd[i] else panic("it was replayed"))
}
