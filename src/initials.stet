// Writes the genus in a scientific name as its initial, so that Parus major is P. major.
import unicode
import ./chart { Chart }
import ./names

fn is_small_letter(letter: Str) -> Bool { letter.bytes is ['a'..='z'] }

// Goes by how the name looks, so an accent counts with its letter even if it was typed apart.
fn has_genus(name: Str) -> Bool {
  seen = names.as_seen(name)
  (first_word, some(rest)) = seen.cut(' ') else return false
  first_word.size >= 2
    and first_word[0] is 'A'..='Z'
    and first_word.bytes[1..].all(byte => byte is 'a'..='z')
    and is_small_letter(unicode.first_graphemes(rest, 1))
}

// Returns the name as it is if it has no genus.
fn short_form(name: Str) -> Text {
  if not has_genus(name) { return name }

  // Only spaces and invisible characters can come before the capital.
  (_, from_capital) = unicode.split_prefix_where(name, char => char is not 'A'..='Z')
  (genus, rest) = unicode.split_prefix_where(from_capital, char => not char.is_space())
  "{genus.first_chars(1)}.{rest}"
}

// A name stays in full if its short form could be taken for another species, as P. montanus could
// with both Passer montanus and Poecile montanus.
pub fn shorten(edit chart: Chart) {
  short_forms = chart.species.map(species => short_form(species.name))
  short_keys = short_forms.map(name => names.key(name))
  full_keys = chart.species.map(species => names.key(species.name))
  for at, key in short_keys {
    is_ambiguous = any other in 0..short_keys.size {
      other != at and (short_keys[other] == key or full_keys[other] == key)
    }

    if not is_ambiguous { chart.species[at].name = short_forms[at] }
  }
}
