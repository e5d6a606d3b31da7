// Finds the samples that a faulty clock has put out of order.

// Returns the fewest of `samples` that have to go for the others' times to strictly increase.
// Dropping each time that isn't the latest so far would lose all that follows one stray date in
// the future, so this keeps a longest increasing subsequence.
pub fn out_of_order(time: [F64], samples: [Size]) -> List<Size> {
  claim every i in result { samples.has(i) }

  // ends[n] is the earliest time that ends a subsequence with n samples before it, and ranks has
  // that n for each sample, or none if an earlier sample with the same time serves as well.
  var ends = List<F64>(), ranks = List<Size?>()
  for i in samples {
    if ends.is_empty() or ends[ends.size - 1] < time[i] {
      ranks.push(ends.size)
      ends.push(time[i])
    } else {
      rank = ends.partition_point(end => end < time[i])
      ranks.push(if ends[rank] == time[i] { none } else { some(rank) })
      ends[rank] = time[i]
    }
  }

  var dropped = List<Size>(), wanted = ends.size - 1
  for k, i in reverse samples {
    if ranks[k] is some(rank) and rank == wanted { wanted -= 1 } else { dropped.push(i) }
  }

  dropped
}
