// The names that pipelines give to services, releases, metrics, traffic classes and figures.

import unicode

// Names are compared exactly, so one with a stray space or newline is refused and not stored as a
// second service that looks like the first.
pub type Name = Text
  where is_name(it),
    "must have 1 to 200 bytes, with no control characters and no space at either end"

fn is_name(text: Str) -> Bool {
  1 <= text.size <= 200
    and text == text.trim()
    and not text.bytes.any(byte => byte < 32 or byte == 127)
}

// A name in a request. Name only knows ASCII's control characters and spaces, and narrowing it
// would make a stored window that has one of the others unreadable.
pub type NewName = Name
  where is_tidy(it), "must have no control characters, and no space at either end"

// Tests what Name doesn't. The control characters beyond ASCII are U+0080 to U+009F.
pub fn is_tidy(name: Str) -> Bool {
  if name.is_ascii() { return true }
  name == unicode.trim(name) and not name.char_list().any(char => 0x80 <= Int(char) <= 0x9f)
}

test is_name {
  "checkout"       => true
  "v1.2.0+build 7" => true
  "größe"          => true
  "x".repeat(200)  => true
  "x".repeat(201)  => false
  ""               => false
  " checkout"      => false
  "check\nout"     => false
}
