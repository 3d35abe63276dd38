// What a write asks of each name in it, beyond what a LooseName does: that it has no control
// characters, and no space at either end, even beyond ASCII.
import unicode
import ./names { LooseName }
import ./traffic { Mix }
import ./window { Figures }

pub type StrictName = LooseName
  where is_strict(it), "must have no control characters, and no space at either end"

pub type StrictMix = Mix
  where it.classes().all(is_strict),
    "must have no control characters in a name, and no space at either end"

pub type StrictFigures = Figures
  where it.keys().all(is_strict),
    "must have no control characters in a name, and no space at either end"

// Whether a name that's known to be a LooseName is also a StrictName. The control characters beyond
// ASCII are U+0080 to U+009F.
fn is_strict(loose_name: Str) -> Bool {
  if loose_name.is_ascii() { return true }
  loose_name == unicode.trim(loose_name)
    and not loose_name.char_list().any(char => 0x80 <= Int(char) <= 0x9f)
}
