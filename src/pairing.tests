import json { AsText }
import uuid { Uuid }
import ./traffic { Mix }
import ./window { Figures }

fn mix(text: Str) -> AsText<Mix> { AsText(json.decode<Mix>(text)) }

fn baseline_at(minute: Int, release: Str = "v1") -> Window {
  Window {
    id: Uuid { high: 0, low: 0 },
    service: "checkout",
    release,
    metric: "latency",
    kind: :baseline,
    starts_at: Moment.epoch() + 1m * minute,
    ends_at: Moment.epoch() + 1m * (minute + 10),
    length_seconds: 600,
    mix: mix(`{"read":80,"write":20}`),
    figures: AsText(json.decode<Figures>(`{"mean":100}`)),
  }
}

// Describes the baseline of a canary of v2, which starts at minute 100.
fn chosen(candidates: [Window]) -> Text? {
  canary = Window { ..baseline_at(100, "v2"), kind: :canary }
  baseline = try compare(canary, candidates).baseline
  "{baseline.release} at {baseline.starts_at.seconds() / 60}"
}

test "the nearest earlier baseline is chosen, wherever it's listed" {
  expect chosen([]) is none
  expect chosen([baseline_at(20), baseline_at(70), baseline_at(110), baseline_at(0)]) == "v1 at 70"
}

test "a baseline may end just as the canary starts, but no later" {
  expect chosen([baseline_at(90)]) == "v1 at 90"
  expect chosen([Window { ..baseline_at(90), ends_at: Moment.epoch() + 100m + 1us }]) is none
}

test "a tie goes to the release whose name sorts last" {
  expect chosen([baseline_at(0, "v0"), baseline_at(0, "v1")]) == "v1 at 0"
  expect chosen([baseline_at(0, "v1"), baseline_at(0, "v0")]) == "v1 at 0"
}

test "a nearer window that differs in any way is passed over" {
  for unlike in [
    Window { ..baseline_at(90), mix: mix(`{"read":80.01,"write":19.99}`) },
    Window { ..baseline_at(90), length_seconds: 599 },
    Window { ..baseline_at(90), metric: "errors" },
    Window { ..baseline_at(90), service: "search" },
    Window { ..baseline_at(90), kind: :canary },
    baseline_at(90, "v2"),
  ] {
    expect chosen([unlike]) is none
    expect chosen([unlike, baseline_at(0)]) == "v1 at 0"
  }
}
