test "a percentage is of the baseline's size, unless that's zero or nearly so" {
  expect percent_of(25.0, 100.0) == 25.0
  expect percent_of(-50.0, 200.0) == -25.0
  expect percent_of(5.0, -10.0) == 50.0
  expect percent_of(0.0, 3.0) == 0.0
  expect percent_of(1.0, 0.0) is none
  expect percent_of(0.0, 0.0) is none
  expect percent_of(1e100, 1e-300) is none
}

test "a figure that only one window has is shown, and isn't compared" {
  baseline = json.decode<Figures>(`{"p99":200,"mean":100}`)
  canary = json.decode<Figures>(`{"mean":125,"errors":3}`)
  expect between(baseline, canary).map(each => json.encode(each)) == [
    `{"figure":"errors","baseline":null,"canary":3,"change":null,"percent":null}`,
    `{"figure":"mean","baseline":100,"canary":125,"change":25,"percent":25}`,
    `{"figure":"p99","baseline":200,"canary":null,"change":null,"percent":null}`,
  ]
}

test "a rise is never reported as a fall, or as no change" (before: Figure, after: Figure) {
  found = difference("mean", before, after)
  expect found.change is some(change)
    and change.is_finite()
    and (change > 0.0) == (after > before)
    and (change < 0.0) == (after < before)
  if found.percent is some(percent) { expect (percent > 0.0) == (after > before) }
}
