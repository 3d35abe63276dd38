// The names that pipelines give to services, releases, metrics, traffic classes and figures. Names
// are compared exactly, so one with a stray space or newline is refused and not stored as a second
// service that looks like the first.

// A name that the archive may hold, or that a read may ask about. It's loose because it only rules
// out ASCII's control characters and spaces. Older versions stored names that have the others, so
// narrowing this would make those windows unreadable. A write needs a `strict_names.StrictName`.
pub type LooseName = Text
  where is_loose_name(it),
    "must have 1 to 200 bytes, with no control characters and no space at either end"

fn is_loose_name(text: Str) -> Bool {
  1 <= text.size <= 200
    and text == text.trim()
    and not text.bytes.any(byte => byte < 32 or byte == 127)
}

test is_loose_name {
  "checkout"       => true
  "v1.2.0+build 7" => true
  "größe"          => true
  "x".repeat(200)  => true
  "x".repeat(201)  => false
  ""               => false
  " checkout"      => false
  "check\nout"     => false
}
