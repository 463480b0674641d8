// It has no high end if `spread` is none.
fn from(low: Whole, spread: Whole?) -> Range {
  extra = if spread is some(most) { Range.exactly(most).or_zero() } else { Range.unknown() }
  Range.exactly(low).plus(extra)
}

test "a range is shown as a number, as its two ends, or as its low end" {
  expect [from(2, 0), from(1, 2), from(18000, none)].map(range => range.text())
    == ["2", "1 to 3", "18000 or more"]
}

test "sums and multiples go end by end, and 0 times anything is 0" {
  expect from(1, 1).times(4000).plus(from(20000, 0)).text() == "24000 to 28000"
  expect from(1, 1).plus(from(2, none).times(3)).text() == "7 or more"
  expect from(5, none).times(0).text() == "0"
}

test "a deduction stops at 0, and one that's missing may take everything or nothing" {
  expect from(1000, 0).minus(from(2000, 0)).plus(from(500, 0)).text() == "500"
  expect from(13000, 0).minus(Range.unknown()).text() == "0 to 13000"
  expect from(9, none).minus(from(1, 2)).text() == "6 or more"
  expect Range.unknown().minus(Range.unknown()).text() == "0 or more"
}

test "sums, multiples and deductions are exact however large" {
  most = Int.max_value()
  large = from(most, 0).times(most).times(most)
  expect large.text() == "784637716923335095224261902710254454442933591094742482943"
  expect compare(large, :below, large.plus(from(1, 0))) is :yes
  expect large.minus(large.minus(from(1, 0))).text() == "1"
}

// One with no high end goes past every end that the test below uses.
fn values(low: Whole, spread: Whole?) -> List<Int> {
  List.filled_by((spread else 9) + 1, at => low + at)
}

test "a comparison is met if it holds for every pair of values, and fails if it holds for none" {
  comparison = each(Comparison.all)
  spreads: List<Whole?> = [0, 1, 2, none]
  shapes = spreads.flat_map(spread => List.filled_by(4, low => (low, spread)))
  for left in shapes {
    for right in shapes {
      results = values(left.0, left.1).flat_map(x => values(right.0, right.1).map(y => {
        if comparison is :unequal { return x != y }
        comparison.symbol.contains(if x < y { "<" } else if x > y { ">" } else { "=" })
      }))

      expected: Truth = if not results.has(false) {
        :yes
      } else if results.has(true) {
        :open
      } else {
        :no
      }

      expect compare(from(left.0, left.1), comparison, from(right.0, right.1)) == expected
    }
  }
}

test "a deduction's range runs from the least to the most that any pair of values leaves" {
  spreads: List<Whole?> = [0, 1, 2, none]
  shapes = spreads.flat_map(spread => List.filled_by(4, low => (low, spread)))
  for amount in shapes {
    for deduction in shapes {
      results = values(amount.0, amount.1)
        .flat_map(x => values(deduction.0, deduction.1).map(y => x - min(x, y)))
        .sorted()
      spread: Whole? = if amount.1 is none { none } else { results[results.size - 1] - results[0] }
      expect from(amount.0, amount.1).minus(from(deduction.0, deduction.1))
        == from(results[0], spread)
    }
  }
}
