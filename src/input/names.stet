// Which names are those of the same unit.
import unicode

// Names are compared by how they look, since that's all that the shift can go by. The sheet's
// tables show any control characters that are left as one and the same mark.
pub fn name_key(name: Str) -> Text {
  var visible = ""
  for character in name.chars {
    if not unicode.is_default_ignorable(character) { visible.push_char(character) }
  }

  unicode.name_key(unicode.format_table([[unicode.words(visible).join(" ")]], []))
}
