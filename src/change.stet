// Whether a screen fails more or less often in one release than in another.

pub data Rate { failed: Int, out_of: Int } where 0 <= failed <= out_of

// Halves are rounded up.
pub fn Rate.percent(self) -> Int? {
  claim (result is none) == (@out_of == 0)
  claim if result is some(whole) {
    (2 * whole - 1) * @out_of <= 200 * @failed < (2 * whole + 1) * @out_of
  }

  if @out_of == 0 { none } else { (200 * @failed + @out_of) / (2 * @out_of) }
}

pub table Change  | label: Str {
  too_few         | "too few"
  no_clear_change | "no clear change"
  worse           | "worse"
  fixed           | "fixed"
  better          | "better"
}

const fewest_trials = 10

// Whether a of m and b of n are more than two standard errors apart, with numbers of any size.
spec fn is_clear(a: Int, m: Int, b: Int, n: Int) -> Bool {
  (m + n) * (a * n - b * m) * (a * n - b * m) > 4 * m * n * (a + b) * (m + n - a - b)
}

// `deaths` is how many deaths the screen came through in the later release. That's fewer than its
// trials if it was open for several tasks at once.
pub fn change_between(before: Rate, after: Rate, deaths: Int) -> Change {
  claim result
    == if before.out_of < 10 or after.out_of < 10 {
      Change.too_few
    } else if not is_clear(before.failed, before.out_of, after.failed, after.out_of) {
      Change.no_clear_change
    } else if after.failed * before.out_of > before.failed * after.out_of {
      Change.worse
    } else if after.failed == 0 {
      if deaths >= 10 { Change.fixed } else { Change.too_few }
    } else {
      Change.better
    }

  // Nobody is told that a screen has improved unless it fails less often than it did.
  claim if result is :fixed | :better {
    after.failed * before.out_of < before.failed * after.out_of
  }

  if before.out_of < fewest_trials or after.out_of < fewest_trials { return :too_few }

  // A million returns on each side take about 100 bits.
  (a, m) = (i128(before.failed), i128(before.out_of))
  (b, n) = (i128(after.failed), i128(after.out_of))
  fall = a * n - b * m
  if (m + n) * fall * fall <= 4 * m * n * (a + b) * (m + n - a - b) { return :no_clear_change }
  if fall < 0 { return :worse }
  if b > 0 { return :better }
  if deaths < fewest_trials { :too_few } else { :fixed }
}
