// What an ending of a key says: the species that are left, and perhaps how likely each one is.
import ./chart { max_species }

pub type Percent = u8 where it <= 100

// A key may hold millions of these, so they're small. `share` is rounded as it's printed, so that
// two endings are equal if they read the same.
pub data Name { species: u8, share: Percent? = none }

pub spec fn species_in(names: [Name]) -> [Size] { names.map(name => Size(name.species)) }

// Whether these are the candidates' names, in any order.
pub spec fn are_names_of(names: [Name], candidates: [Size]) -> Bool {
  every species: Size { species_in(names).has(species) == candidates.has(species) }
}

pub fn without_shares(listed: [Size]) -> List<Name> {
  require every species in listed { species < max_species }
  claim species_in(result) == listed

  listed.map(species => Name { species: u8(species) })
}
