// Prints a table a batch at a time and in order, with the batches' lines made on all cores.
import cores
import io

// Only one core can write at a time, so the others have time for some work on each batch. Its
// results are returned in order.
pub inline fn print_while<T: Copy + Owned>(
  batch_count: Size,
  lines: concurrent fn(Size) -> List<u8>,
  work: concurrent fn(Size) -> T,
) -> List<T> {
  // For one batch, starting the other cores would take longer than the work.
  if batch_count == 1 {
    io.write_stdout(lines(0))
    return [work(0)]
  }

  cores.fold(
    List.filled_by(batch_count, i => Size(i)),
    :in_order,
    List<T>(),
    i => (work(i), lines(i)),
    (edit results, take done) => {
      io.write_stdout(done.1)
      results.push(done.0)
    },
  )
}

pub fn print(batch_count: Size, lines: concurrent fn(Size) -> List<u8>) {
  _ = print_while(batch_count, lines, _ => ())
}
