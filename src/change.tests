fn percent(failed: Int, out_of: Int) -> Int? { Rate { failed, out_of }.percent() }

test percent {
  0, 0     => none
  0, 7     => 0
  1, 8     => 13
  1, 3     => 33
  1, 200   => 1
  1, 201   => 0
  199, 200 => 100
  10, 10   => 100
}

fn change(a: Int, m: Int, b: Int, n: Int) -> Change {
  change_between(Rate { failed: a, out_of: m }, Rate { failed: b, out_of: n }, n - b)
}

test change {
  9, 9, 0, 1000    => :too_few
  1000, 1000, 0, 9 => :too_few
  0, 9, 10, 10     => :too_few
  1, 8, 0, 0       => :too_few
  3, 10, 0, 10     => :no_clear_change
  10, 10, 10, 10   => :no_clear_change
  4, 10, 0, 10     => :fixed
  0, 10, 4, 10     => :worse
  10, 10, 2, 10    => :better
  // There are more failures, but far more users.
  10, 10, 50, 1000 => :better
}

test "exactly two standard errors is no clear change" {
  expect change(10, 16, 16, 16) == :worse
  expect change(12, 18, 6, 18) == :no_clear_change
  expect change(13, 18, 6, 18) == :better
}

test "a million returns are compared exactly" {
  million = 1_000_000
  expect change(million, million, 0, million) == :fixed
  expect change(million, million, 1, million) == :better
  expect change(0, million, million, million) == :worse
  expect change(4, million, 0, million) == :fixed
  expect change(3, million, 0, million) == :no_clear_change
  expect change(500_000, million, 501_414, million) == :no_clear_change
  expect change(500_000, million, 501_415, million) == :worse
}

test "ten whole drafts from fewer deaths don't show a fix" {
  (before, after) = (Rate { failed: 10, out_of: 10 }, Rate { failed: 0, out_of: 10 })
  expect change_between(before, after, 9) == :too_few
  expect change_between(before, after, 10) == :fixed
}

test "a change is clear when the rates are over two standard errors apart" {
  for (m, n) in [(10, 10), (10, 37), (50, 11)] {
    for a in 0..=m {
      for b in 0..=n {
        pooled = F64(a + b) / F64(m + n)
        error = (pooled * (1.0 - pooled) * (1.0 / F64(m) + 1.0 / F64(n))).sqrt()
        gap = (F64(a) / F64(m) - F64(b) / F64(n)).abs()
        expect (change(a, m, b, n) != :no_clear_change) == (gap > 2.0 * error)
      }
    }
  }
}
