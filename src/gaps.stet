// Says where a record is broken, so that nothing is measured from one side to the other.

// A gap is more than `max_gap` seconds between two samples, or a jump that counts as one.
pub data Gaps {
  max_gap: F64,
  // For each sample, the last one so far that comes just after such a jump, or else zero.
  last_jump: List<Size>,
}

// Returns the gaps of a record of this size that has no jumps.
pub fn Gaps.new(size: Size, max_gap: F64) -> Gaps {
  Gaps { max_gap, last_jump: List.filled(size, 0) }
}

// Returns these gaps, and one just before each of the samples `jumps`.
pub fn Gaps.and_before(self, jumps: [Size]) -> Gaps {
  // No gap is lost, and each new one comes between every sample before it and every one after.
  claim result.includes(self)
  claim every jump in jumps {
    every i in jump..@last_jump.size { jump <= result.last_jump[i] }
  }

  var last_jump = copy @last_jump
  for n, i in jumps {
    invariant every jump in jumps[..n] { jump < last_jump.size and jump <= last_jump[jump] }

    last_jump[i] = max(last_jump[i], i)
  }

  for i in 1..last_jump.size { last_jump[i] = max(last_jump[i], last_jump[i - 1]) }

  Gaps { max_gap: @max_gap, last_jump }
}

// The items `start..end` of a list of samples, which have no gap between them.
pub data Run { start: Size, end: Size }

pub fn Run.of(self, samples: [Size]) -> [Size] { samples[@start..@end] }

// Splits `samples` at each gap.
pub fn Gaps.runs(self, time: [F64], samples: [Size]) -> List<Run> {
  claim every run in result { @is_run(run, time, samples) }

  var runs = List<Run>(), start = 0
  for k in 1..samples.size + 1 {
    if k < samples.size and @are_joined(time, samples[k - 1], samples[k]) { continue }
    runs.push(Run { start, end: k })
    start = k
  }

  runs
}

// Returns the seconds that lead up to each of `samples`, which are infinite where a run begins.
pub fn intervals(time: [F64], samples: [Size], runs: [Run]) -> List<F64> {
  var found = List.filled(samples.size, F64.infinity())
  for run in runs {
    for k in run.start + 1..run.end { found[k] = time[samples[k]] - time[samples[k - 1]] }
  }

  found
}

// Whether two samples, in either order, have no gap between them.
pub fn Gaps.are_joined(self, time: [F64], a: Size, b: Size) -> Bool {
  (time[b] - time[a]).abs() <= @max_gap and @last_jump[max(a, b)] <= min(a, b)
}

// The same, for claims.
pub spec fn Gaps.has_none_between(self, time: [F64], a: Size, b: Size) -> Bool {
  (earlier, later) = (min(a, b), max(a, b))
  later < min(time.size, @last_jump.size)
    and (time[b] - time[a]).abs() <= @max_gap
    and not (earlier < @last_jump[later])
}

// Whether each of the other's gaps is one of these.
pub spec fn Gaps.includes(self, other: Gaps) -> Bool {
  identical(@max_gap, other.max_gap)
    and @last_jump.size == other.last_jump.size
    and every i, jump in other.last_jump { jump <= @last_jump[i] }
}

// Whether the run begins just after a gap or at the start, and has none in it.
pub spec fn Gaps.is_run(self, run: Run, time: [F64], samples: [Size]) -> Bool {
  run.start < run.end <= samples.size
    and every k in run.start..run.end { @run_start(time, samples, k) == run.start }
}

// Returns where the run of `samples` that leads up to samples[k] without a gap begins.
pub spec fn Gaps.run_start(self, time: [F64], samples: [Size], k: Int) -> Int {
  decreases k

  if 0 < k < samples.size and @has_none_between(time, samples[k - 1], samples[k]) {
    @run_start(time, samples, k - 1)
  } else {
    max(k, 0)
  }
}
