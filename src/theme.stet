// The names of themes, and how a theme relates to its subthemes.
import unicode

// A theme such as `parking`, or a subtheme such as `parking/cost`, which has two parts.
pub type Theme { pub readonly parts: List<Text> }
  claim @parts.size > 0

// A theme sorts directly before its subthemes.
pub Theme is Ordered

pub Theme is Shown {
  fn text(self) -> Text { @parts.join("/") }
}

// Someone who types Hebrew or Arabic may leave these in a name, unseen.
pub fn is_direction_mark(c: Char) -> Bool {
  c is '\u{61c}' | '\u{200e}' | '\u{200f}' | '\u{202a}'..='\u{202e}' | '\u{2066}'..='\u{2069}'
}

fn without_direction_marks(name: Str) -> Text {
  unicode.split_where(name, is_direction_mark).join("")
}

// Readers needn't agree on a name's case or spacing. Returns none if a part of the name is blank.
pub fn Theme.parse(typed: Str) -> Theme? {
  name = without_direction_marks(typed)
  if name.chars.any(c => c.is_unsafe_to_print()) { return none }

  parts = name.split('/').map(part => unicode.name_key(unicode.words(part).join(" ")))
  if parts.any(part => part.is_empty()) { return none }

  Theme { parts }
}

// Returns true if `other` is this theme, or one of its subthemes at any depth.
pub fn Theme.includes(self, other: Theme) -> Bool {
  claim result
    == (@parts.size <= other.parts.size
      and every i in 0..@parts.size { @parts[i] == other.parts[i] })

  @parts.size <= other.parts.size and other.parts[..@parts.size] == @parts
}

// Returns the themes that include this one, from its main theme down to itself.
pub fn Theme.lineage(self) -> List<Theme> {
  claim every other: Theme { result.has(other) == other.includes(self) }

  List.filled_by(@parts.size, last => Theme { parts: copy @parts[..last + 1] })
}
