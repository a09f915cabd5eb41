// Writes the genus in a scientific name as its initial, so that Parus major is P. major.
import unicode
import ./chart { Chart }
import ./names

fn is_small_letter(letter: Str) -> Bool { letter.bytes is ['a'..='z'] }

// Goes by how the name looks, so an accent counts with its letter even if it was typed apart.
fn has_genus(name: Str) -> Bool {
  seen = names.as_seen(name)
  (first_word, some(rest)) = seen.cut(' ') else return false
  first_word.size >= 2
    and first_word[0] is 'A'..='Z'
    and first_word.bytes[1..].all(byte => byte is 'a'..='z')
    and is_small_letter(unicode.first_graphemes(rest, 1))
}

// Returns the name as it is if it has no genus.
fn short_form(name: Str) -> Text {
  if not has_genus(name) { return name }

  // Only spaces and invisible characters can come before the capital.
  (_, from_capital) = unicode.split_prefix_where(name, char => char is not 'A'..='Z')
  (genus, rest) = unicode.split_prefix_where(from_capital, char => not char.is_space())
  "{genus.first_chars(1)}.{rest}"
}

pub fn shorten(edit chart: Chart) {
  for edit species in chart.species { species.name = short_form(species.name) }
}
