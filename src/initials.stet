// Writes the genus in a scientific name as its initial, so that Parus major is P. major.
import unicode
import ./chart { Chart, Species }
import ./names

fn is_small_letter(letter: Str) -> Bool { letter.bytes is ['a'..='z'] }

// Goes by how the name looks, so an accent counts with its letter even if it was typed apart.
fn has_genus(name: Str) -> Bool {
  seen = names.as_seen(name)
  (first_word, some(rest)) = seen.cut(' ') else return false
  first_word.size >= 2
    and first_word[0] is 'A'..='Z'
    and first_word.bytes[1..].all(byte => byte is 'a'..='z')
    and is_small_letter(unicode.first_graphemes(rest, 1))
}

// Returns the name as it is if it has no genus.
fn short_form(name: Str) -> Text {
  if not has_genus(name) { return name }

  // Only spaces and invisible characters can come before the capital.
  (_, from_capital) = unicode.split_prefix_where(name, char => char is not 'A'..='Z')
  (genus, rest) = unicode.split_prefix_where(from_capital, char => not char.is_space())
  "{genus.first_chars(1)}.{rest}"
}

// Whether no two species' names differ only in case, spacing or invisible characters.
spec fn are_distinct(listed: [Species]) -> Bool {
  every at, one in listed {
    every earlier in listed[..at] { names.key(earlier.name) != names.key(one.name) }
  }
}

// Whether this species' short form could be taken for another species, as P. montanus could with
// both Passer montanus and Poecile montanus.
spec fn would_clash(listed: [Species], at: Int) -> Bool {
  require 0 <= at < listed.size

  key = names.key(short_form(listed[at].name))
  any other in 0..listed.size {
    other != at
      and (names.key(short_form(listed[other].name)) == key or names.key(listed[other].name) == key)
  }
}

fn printed_names(listed: [Species]) -> List<Text> {
  claim result.size == listed.size
  claim every at, one in listed {
    result[at] == if would_clash(listed, at) { one.name } else { short_form(one.name) }
  }

  short_forms = listed.map(one => short_form(one.name))
  short_keys = short_forms.map(name => names.key(name))
  full_keys = listed.map(one => names.key(one.name))
  prove every at, one in listed {
    short_forms[at] == short_form(one.name)
      and short_keys[at] == names.key(short_form(one.name))
      and full_keys[at] == names.key(one.name)
  }

  var printed = List<Text>()
  for at, key in short_keys {
    invariant printed.size == at
    invariant every done, one in listed[..at] {
      printed[done] == if would_clash(listed, done) { one.name } else { short_form(one.name) }
    }

    clashes = any other in 0..listed.size {
      other != at and (short_keys[other] == key or full_keys[other] == key)
    }

    prove clashes == would_clash(listed, at)
    printed.push(if clashes { listed[at].name } else { short_forms[at] })
  }

  printed
}

pub fn shorten(edit chart: Chart) {
  proved require are_distinct(chart.species)
  claim never panics
  claim terminates

  // No two species come to have the same name.
  claim are_distinct(chart.species)

  // Only the names change, and each takes its short form unless that would clash.
  claim identical(chart.traits, old chart.traits) and chart.species.size == (old chart).species.size
  claim every at, was in (old chart).species {
    identical(chart.species[at].frequency, was.frequency)
      and chart.species[at].name
        == if would_clash((old chart).species, at) { was.name } else { short_form(was.name) }
  }

  printed = printed_names(chart.species)
  for at, name in printed { chart.species[at].name = name }
}
