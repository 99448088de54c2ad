fn ratio(share: Share, mass_a: MolarMass, mass_b: MolarMass) -> Text {
  formula = Analysis { share, mass_a, mass_b }.formula() else return "none"
  "{formula.m}:{formula.n}"
}

test "a formula fits within half a percentage point, on either side" {
  expect [5949, 5950, 6000, 6050, 6051, 7500].map(share => ratio(share, 2000, 6000))
    == ["none", "2:1", "2:1", "2:1", "none", "1:1"]
}

test "real compounds get their formulas" {
  expect ratio(8100, 2431, 20_720) == "2:1"
  expect ratio(669, 5585, 1201) == "3:1"
  expect ratio(6089, 6355, 11_871) == "6:5"
}

test "of two formulas that both fit, the nearer wins, and in a tie the simpler" {
  // AB₃ has 98.67% B, and AB₄ has 99%.
  expect [9883, 9884].map(share => ratio(share, 400, 9900)) == ["1:3", "1:4"]

  // A₄B₃ has 36% B, and A₅B₄ has 37.5%.
  expect Analysis { share: 3675, mass_a: 400, mass_b: 300 }.nearest() == Formula { m: 4, n: 3 }
  expect Analysis { share: 6325, mass_a: 300, mass_b: 400 }.nearest() == Formula { m: 3, n: 4 }
}

test "the formula is the one that a search in decimals finds" (analysis: Analysis) {
  var misses = List<(F64, Int, Int)>()
  for (m, n) in [
    (1, 1), (1, 2), (1, 3), (1, 4), (1, 5), (1, 6), (2, 3), (2, 5), (3, 4), (3, 5), (4, 5), (5, 6),
  ] {
    for (a, b) in [(m, n), (n, m)] {
      (of_a, of_b) = (F64(a * analysis.mass_a), F64(b * analysis.mass_b))
      misses.push(((100.0 * of_b / (of_a + of_b) - F64(analysis.share) / 100.0).abs(), a, b))
    }
  }

  var least = 100.0
  for (miss, _, _) in misses { least = min(least, miss) }
  match analysis.formula() {
    some(found) => {
      expect least < 0.5 + 1e-9
      expect misses.any(
        ((miss, a, b)) => (a, b) == (Int(found.m), Int(found.n)) and miss < least + 1e-9
      )
    }
    none => expect least > 0.5 - 1e-9
  }
}
