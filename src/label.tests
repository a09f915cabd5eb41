import random
import ./chart_file
import ./samples { chart_of }

test "features share a label only if they cost the same, and the same members vary in them" {
  roles = Roles(chart_file.parse("""
    species,frequency,a,b,c,d,e,f
    cost,,1,1,1,2,1,1
    A,1,yes,no,yes,yes,0,0
    B,1,either,either,either,either,0-1,0-2
    C,1,yes,no,either,yes,0,0
    """))

  of_three = List.filled_by(6, t => roles.label(State { members: 0b111, observed: [t] }))
  expect of_three.map(label => of_three.find(label) else -1) == [0, 0, 2, 3, 4, 5]
  of_two = List.filled_by(6, t => roles.label(State { members: 0b011, observed: [t] }))
  expect of_two.map(label => of_two.find(label) else -1) == [0, 0, 0, 3, 4, 5]
}

test "no two sets of a thousand measurements share a label" (seed: u32) {
  var rng = random.new(seed), observed = Set<List<Size>>(), labels = Set<Label>()
  roles = Roles(chart_of(List.filled(1000, [(0, 1), (0, 2)])))
  some_traits: List<Size> = List.filled_by(6, _ => rng.below(1000))
  for _ in 0..100 {
    traits = Set.of(some_traits.filter(_ => rng.chance(0.5))).keys().sorted()
    labels.add(roles.label(State { members: 0b11, observed: traits }))
    observed.add(traits)
  }

  expect labels.size == observed.size
}
