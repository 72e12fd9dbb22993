// When two people, or two factors, have the same name.
import unicode

// Names have the same key if they differ only in case, in spacing, or in characters that aren't
// drawn. A page draws any run of spaces as one, and pasted text often has no-break spaces.
pub fn name_key(name: Str) -> Text {
  visible = unicode.split_where(name, unicode.is_default_ignorable).join("")
  unicode.name_key(unicode.words(visible).join(" "))
}
