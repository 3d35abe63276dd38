// The names that pipelines give to services, releases, metrics, traffic classes and figures.

// Names are compared exactly, so one with a stray space or newline is refused and not stored as a
// second service that looks like the first.
pub type Name = Text
  where is_name(it),
    "must have 1 to 200 bytes, with no control characters and no space at either end"

fn is_name(text: Str) -> Bool {
  1 <= text.size <= 200
    and text == text.trim()
    and not text.bytes.any(byte => byte < 32 or byte == 127)
}

test is_name {
  "checkout"       => true
  "v1.2.0+build 7" => true
  "größe"          => true
  "x".repeat(200)  => true
  "x".repeat(201)  => false
  ""               => false
  " checkout"      => false
  "check\nout"     => false
}
