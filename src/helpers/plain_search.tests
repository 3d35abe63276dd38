// Random searches, and a slow model of what they find in a plain list of windows. Its filters and
// sorts are written from README.md and NOTES.md, and call nothing of the server's or its
// libraries'.
import random { Rng }
import ./choices { pick }
import ./plain_list { Kept }

type Field = id | service | release | metric | kind | starts_at | ends_at | length_seconds

// Only one part is used, so that values of any field can be compared with `<`.
data Value is Ordered { text: Text = "", number: Int = 0 }

fn Field.of(self, window: Kept) -> Value {
  match self {
    :id => Value { text: window.id }
    :service => Value { text: window.service }
    :release => Value { text: window.release }
    :metric => Value { text: window.metric }
    :kind => Value { text: window.kind }
    :starts_at => Value { number: window.starts_at.micros() }
    :ends_at => Value { number: window.ends_at.micros() }
    :length_seconds => Value { number: window.length_seconds }
  }
}

fn Field.written(self, value: Value) -> Text {
  match self {
    :id | :service | :release | :metric | :kind => quoted(value.text)
    :starts_at | :ends_at => "{Moment.epoch() + 1us * value.number}"
    :length_seconds => "{value.number}"
  }
}

fn quoted(text: Str) -> Text { "\"{text.replace(`\`, `\\`)}\"" }

// ## Filters

table Comparison | sign: Str {
  equal          | "="
  unequal        | "!="
  less           | "<"
  at_most        | "<="
  greater        | ">"
  at_least       | ">="
}

fn Comparison.holds(self, a: Value, b: Value) -> Bool {
  match self {
    :equal => a == b
    :unequal => a != b
    :less => a < b
    :at_most => a <= b
    :greater => a > b
    :at_least => a >= b
  }
}

type TextTest = contains | starts_with | like

fn TextTest.holds(self, text: Str, pattern: Str) -> Bool {
  (lower_text, lower_pattern) = (text.lower_ascii(), pattern.lower_ascii())
  match self {
    :contains => lower_text.contains(lower_pattern)
    :starts_with => lower_text.starts_with(lower_pattern)
    :like => is_like(lower_text.char_list(), lower_pattern.char_list())
  }
}

fn is_like(text: [Char], pattern: [Char]) -> Bool {
  wanted = pattern.first() else return text.is_empty()
  if wanted == '%' and is_like(text, pattern[1..]) { return true }
  found = text.first() else return false
  if wanted == '%' { return is_like(text[1..], pattern) }
  (wanted == '_' or wanted == found) and is_like(text[1..], pattern[1..])
}

type Condition =
  | compare(Field, Comparison, Value)
  | one_of(Field, List<Value>)
  | match_text(Field, TextTest, Text)
  | negated(Condition)
  | both(Condition, Condition)
  | either(Condition, Condition)

fn Condition.holds(self, window: Kept) -> Bool {
  match self {
    :compare(field, comparison, value) => comparison.holds(field.of(window), value)
    :one_of(field, values) => values.has(field.of(window))
    :match_text(field, text_test, pattern) => text_test.holds(field.of(window).text, pattern)
    :negated(inner) => not inner.holds(window)
    :both(a, b) => a.holds(window) and b.holds(window)
    :either(a, b) => a.holds(window) or b.holds(window)
  }
}

fn Condition.written(self) -> Text {
  match self {
    :compare(field, comparison, value) => "{field} {comparison.sign} {field.written(value)}"
    :one_of(field, values) => "{field} in ({values.map(value => field.written(value)).join(", ")})"
    :match_text(field, text_test, pattern) => "{field} {text_test} {quoted(pattern)}"
    :negated(inner) => "not ({inner.written()})"
    :both(a, b) => "({a.written()}) and ({b.written()})"
    :either(a, b) => "({a.written()}) or ({b.written()})"
  }
}

const name_fields: [Field] = [:service, :release, :metric]
const patterns: [Str] = ["", "%", "_", "v_", "V%", "É", "CHECK", "latency_", "%p%", `%\%`, "%0"]

// Its values are those of `windows`, or next to them.
fn random_value(edit rng: Rng, field: Field, windows: [Kept]) -> Value {
  var value = field.of(pick(edit rng, windows))
  if field is :starts_at | :ends_at | :length_seconds {
    value.number += pick(edit rng, [0, 0, 1, -1])
  }

  value
}

fn random_condition(edit rng: Rng, windows: [Kept], depth: Int) -> Condition {
  field = pick(edit rng, Field.all)
  match rng.below(if depth == 0 { 4 } else { 8 }) {
    0 | 1 => :compare(field, pick(edit rng, Comparison.all), random_value(edit rng, field, windows))
    2 => :one_of(
      field,
      List.filled_by(rng.below(3) + 1, _ => random_value(edit rng, field, windows)),
    )
    3 => :match_text(
      pick(edit rng, name_fields),
      pick(edit rng, TextTest.all),
      pick(edit rng, patterns),
    )
    4 => :negated(random_condition(edit rng, windows, depth - 1))
    5 => :both(
      random_condition(edit rng, windows, depth - 1),
      random_condition(edit rng, windows, depth - 1),
    )
    else => :either(
      random_condition(edit rng, windows, depth - 1),
      random_condition(edit rng, windows, depth - 1),
    )
  }
}

// ## Sorts

data SortKey { field: Field, is_descending: Bool }

fn comes_before(a: Kept, b: Kept, keys: [SortKey]) -> Bool {
  for key in keys {
    (first, second) = (key.field.of(a), key.field.of(b))
    if first != second { return (first < second) != key.is_descending }
  }

  last = keys.last()
    else return comes_before(a, b, [SortKey { field: :starts_at, is_descending: false }])
  if last.is_descending { a.id > b.id } else { a.id < b.id }
}

// ## Searches

pub type RandomSearch { condition: Condition, keys: List<SortKey> }

pub fn RandomSearch.new(edit rng: Rng, windows: [Kept]) -> RandomSearch {
  fields = rng.sample(Field.all, rng.below(4))
  RandomSearch {
    condition: random_condition(edit rng, windows, depth: 2),
    keys: fields.map(field => SortKey { field, is_descending: rng.below(2) == 0 }),
  }
}

pub fn RandomSearch.filter(self) -> Text { @condition.written() }

pub fn RandomSearch.sort(self) -> Text {
  @keys.map(key => "{if key.is_descending { "-" } else { "" }}{key.field}").join(",")
}

pub fn RandomSearch.find_in(self, kept: [Kept]) -> List<Kept> {
  var found = kept.filter(window => @condition.holds(window))
  found.sort_with((a, b) => comes_before(a, b, @keys))
  found
}
