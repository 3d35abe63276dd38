fn rewritten(text: Str) -> Text? { json.encode(try json.try_decode<Mix>(text)) }

test rewritten {
  `{"read":100}`                       => `{"read":100.00}`
  `{"write":20.0,"read":80,"admin":0}` => `{"read":80.00,"write":20.00}`
  `{"a":33.33,"b":33.33,"c":33.34}`    => `{"a":33.33,"b":33.33,"c":33.34}`
  `{}`                                 => none
  `{"read":80,"write":19.99}`          => none
  `{"read":110,"write":-10}`           => none
  `{"read":99.999,"write":0.001}`      => none
  `{"read":50,"read":100}`             => none
  `{"":100}`                           => none
}

// Gives quarters of the traffic to the classes with these numbers, and names a class with none.
fn mix_of(quarters: [Class; 4], idle: Class) -> Mix {
  var given = Map<LooseName, Percent>()
  given[idle.name] = 0
  for class in quarters { given[class.name] = (given.get(class.name) else 0) + 25 }
  Mix.of(given) else panic("four quarters make a whole")
}

type Class = read | write | search

test "mixes are equal, and have the same JSON, exactly when their shares are the same" (
  a: [Class; 4],
  idle_a: Class,
  b: [Class; 4],
  idle_b: Class,
) {
  (first, second) = (mix_of(a, idle_a), mix_of(b, idle_b))
  is_same = Class.all.all(class => a.count(each => each == class) == b.count(each => each == class))
  expect (first == second) == is_same
  expect (json.encode(first) == json.encode(second)) == is_same
}
