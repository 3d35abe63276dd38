import json { AsText }
import ./traffic { Mix }
import ./window { Figures, Window }

fn window_at(minute: u8, figures: Str) -> Window {
  Window {
    id: Uuid { high: 0, low: minute },
    service: "checkout",
    release: "v1",
    metric: "latency",
    kind: :baseline,
    starts_at: Moment.epoch() + 1m * minute,
    ends_at: Moment.epoch() + 1m * minute + 1m,
    length_seconds: 60,
    mix: AsText(json.decode<Mix>(`{"read":100}`)),
    figures: AsText(json.decode<Figures>(figures)),
  }
}

fn compared(baseline: Str, canary: Str, minute: u8 = 1) -> Comparison {
  pairing.compare(Window { ..window_at(minute, canary), release: "v2", kind: :canary }, [
    window_at(0, baseline),
  ])
}

fn p99(value: F64) -> Text { json.object().put("p99", value).finish() }

fn on_p99(worse: Direction, change: Allowance?, percent: Allowance?) -> Threshold {
  Threshold {
    metric: "latency",
    figure: "p99",
    worse,
    allowed_change: change,
    allowed_percent: percent,
  }
}

fn is_breach(threshold: Threshold, before: F64, after: F64) -> Bool {
  outcome(threshold, compared(p99(before), p99(after))) is :breached(_)
}

test "a breach is a move the worse way by more than every allowance" {
  both = on_p99(:higher, 50.0, 10.0)
  expect not is_breach(both, 200.0, 250.0) and is_breach(both, 200.0, 251.0)
  expect not is_breach(both, 1000.0, 1100.0) and is_breach(both, 1000.0, 1101.0)
  expect not is_breach(both, 200.0, 1.0)

  lower = on_p99(:lower, none, 10.0)
  expect not is_breach(lower, 200.0, 180.0) and is_breach(lower, 200.0, 179.0)
  expect not is_breach(lower, -200.0, -220.0) and is_breach(lower, -200.0, -221.0)
  expect not is_breach(lower, 200.0, 900.0)
}

// These work in decimal, as a person would, and so are exact.
type Digits = Int where -999_999 <= it <= 999_999
type Allowed = Int where 0 <= it <= 999_999
type Exponent = Int where -20 <= it <= 20

fn decimal(digits: Int, exponent: Int) -> F64 { json.decode<F64>("{digits}e{exponent}") }

fn allowance(digits: Int, exponent: Int) -> Allowance {
  json.decode<Allowance>("{digits}e{exponent}")
}

fn moved(before: Int, worse: Direction, by: Int) -> Int {
  if worse == :higher { before + by } else { before - by }
}

test "a move of just allowed_change is within, and one more in its last digit breaches" (
  before: Digits,
  allowed: Allowed,
  exponent: Exponent,
  worse: Direction,
) {
  threshold = on_p99(worse, allowance(allowed, exponent), none)
  for extra in 0..2 {
    after = decimal(moved(before, worse, allowed + extra), exponent)
    expect is_breach(threshold, decimal(before, exponent), after) == (extra == 1)
  }
}

test "a move of just allowed_percent is within, and a hundredth of a percent more breaches" (
  before: Digits,
  hundredths: Allowed,
  exponent: Exponent,
  worse: Direction,
) {
  threshold = on_p99(worse, none, allowance(hundredths, -2))
  for extra in 0..2 {
    after =
      decimal(moved(before * 10_000, worse, before.abs() * (hundredths + extra)), exponent - 4)
    expect is_breach(threshold, decimal(before, exponent), after) == (extra == 1 and before != 0)
  }
}

test "any move the worse way exceeds allowances of 0" (
  before: window.Figure,
  after: window.Figure,
) {
  expect is_breach(on_p99(:higher, 0.0, 0.0), before, after) == (after > before)
  expect is_breach(on_p99(:lower, 0.0, 0.0), before, after) == (after < before)
}

test "with no percentage, any move the worse way exceeds allowed_percent, and no other does" {
  before = each(0.0, -0.0, 5e-324)
  expect is_breach(on_p99(:higher, none, 1e100), before, 1.0)
  expect not is_breach(on_p99(:higher, 1.0, 0.0), before, 1.0)
  expect not is_breach(on_p99(:lower, none, 0.0), before, 1.0)
  expect not is_breach(on_p99(each(Direction.all), 0.0, 0.0), before, before)
}

test "a canary can't be judged without a baseline, or if either window lacks the figure" {
  (threshold, mean) = (on_p99(:higher, none, 10.0), `{"mean":1}`)
  expect outcome(threshold, compared(p99(1.0), mean)) == :missing
  expect outcome(threshold, compared(mean, p99(1.0))) == :missing
  expect outcome(threshold, compared(mean, mean)) == :missing
  expect outcome(threshold, compared(mean, mean, minute: 0)) == :unpaired
}

test "the worst is the breach with the largest change, and the earliest of a tie, in any order" {
  comparisons: List<Comparison> = [
    compared(p99(1.0), p99(-9.0), 1),  // This is the largest by percent.
    compared(p99(200.0), p99(140.0), 2),
    compared(p99(100.0), p99(40.0), 3),
    compared(p99(9000.0), p99(8900.0), 4),  // This one is allowed.
  ]

  var tally = Tally(on_p99(:lower, none, 10.0))
  for comparison in each(copy comparisons, comparisons.reversed()) { tally.add(comparison) }
  expect tally.counts == Counts { within: 1, breached: 3 }
  expect tally.worst?.canary == some(Uuid { high: 0, low: 2 })
}

test "a threshold only passes with enough good canaries, and few enough doubtful ones" {
  threshold = Threshold { ..on_p99(:higher, none, 10.0), tolerated: 1, min_windows: 2 }
  expect status(threshold, Counts { within: 2, missing: 1 }) == :passed
  expect status(threshold, Counts { within: 1 }) == :inconclusive
  expect status(threshold, Counts { within: 9, breached: 1, unpaired: 1 }) == :inconclusive
  expect status(threshold, Counts { within: 9, missing: 2 }) == :inconclusive
  expect status(threshold, Counts { breached: 2 }) == :failed
}

test verdict {
  []                       => :inconclusive
  [:passed, :passed]       => :passed
  [:passed, :inconclusive] => :inconclusive
  [:inconclusive, :failed] => :failed
}
