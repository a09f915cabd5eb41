// What a reader can see of a name.
import unicode

// Leaves out the invisible characters, and makes one plain space of each run of any kind of space.
pub fn as_seen(name: Str) -> Text {
  var visible = ""
  for char in name.chars {
    if not unicode.is_default_ignorable(char) { visible.push_char(char) }
  }

  unicode.words(visible).join(" ")
}

// Two names have the same key if a reader would take them for the same one.
pub fn key(name: Str) -> Text { unicode.name_key(as_seen(name)) }
