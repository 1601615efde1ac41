// How well one section has been checked.

pub type Coverage {
  pub readonly inspections: Int = 0,
  pub readonly last_checked: Int = 0,  // The launch counts as the start of the first wait.
  longest_finished_wait: Int = 0,
  longest_wait_began: ProofOnly<Int> = proof_only(0),
  pub readonly times: ProofOnly<List<Int>> = proof_only([]),
}
  claim @inspections == @times.size and @longest_finished_wait >= 0
  claim @last_checked == (@times.last() else 0)
  claim every time in @times { time <= @last_checked }
  claim 0 <= @longest_wait_began <= @last_checked - @longest_finished_wait
  claim is_unchecked(@times, @longest_wait_began, @longest_wait_began + @longest_finished_wait)
  claim every from: Int, to: Int {
    if 0 <= from <= to and from < @last_checked and is_unchecked(@times, from, to) {
      to - from <= @longest_finished_wait
    }
  }

spec fn is_unchecked(times: [Int], from: Int, to: Int) -> Bool {
  every time in times { time <= from or to <= time }
}

pub fn Coverage.new() -> Coverage { Coverage {} }

pub fn Coverage.add_inspection(edit self, now: Int) {
  require now >= @last_checked
  claim @times == old @times + [now]

  if now - @last_checked > @longest_finished_wait {
    @longest_finished_wait = now - @last_checked
    @longest_wait_began = proof_only(@last_checked)
  }

  @last_checked = now
  @inspections += 1
  @times = proof_only(@times + [now])
}

pub fn Coverage.longest_unchecked(self, end: Int) -> Int {
  // No time without an inspection was longer, even at the start or the end of the run.
  claim every from: Int, to: Int {
    if 0 <= from <= to <= end and is_unchecked(@times, from, to) { to - from <= result }
  }

  // And one was that long.
  claim if @last_checked <= end {
    any from in 0..=end - result { is_unchecked(@times, from, from + result) }
  }

  max(@longest_finished_wait, end - @last_checked)
}

test "the longest wait may be the first, the last or one between" {
  var coverage = Coverage()
  expect coverage.longest_unchecked(7) == 7
  coverage.add_inspection(10)
  expect coverage.longest_unchecked(12) == 10
  coverage.add_inspection(30)
  coverage.add_inspection(31)
  expect coverage.longest_unchecked(40) == 20
  expect coverage.longest_unchecked(61) == 30
}
