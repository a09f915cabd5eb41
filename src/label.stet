// How the searches tell apart the states that have the same members.
//
// The members of a state all gave the same answer about each feature that was observed. So all that
// matters about such a feature is which of them vary in it, and what it would have cost. Two states
// that observed different features, but alike in that, have the same shares and the same choices
// left. They get the same label, and so are searched only once.
import leb128
import ./chart { Chart }
import ./odds { Members, State, members_where }

// The searches remember millions of these, so each observed trait is packed into a few bytes.
pub type Label = List<u8>

// What matters about an observed trait, as one number, since those are the quickest to sort. A
// feature's low 16 bits are the species that vary, and the next 32 tell its cost from the others'.
// Any other trait has a role of its own, above all of those.
pub type Role = u64

const first_own_role: Role = 1 << 48

// A trait's role is `fixed`, with a bit for each member that's in `varying`.
type Parts { fixed: Role, varying: Members }

pub type Roles { by_trait: List<Parts> }

pub spec fn Roles.is_for(self, chart: Chart) -> Bool { @by_trait.size == chart.traits.size }

pub fn Roles.new(chart: Chart) -> Roles {
  claim never panics
  claim result.is_for(chart)

  var by_trait = List<Parts>(), costs = Map<u64, Size>()
  for t, column in chart.traits {
    by_trait.push(
      if column.kind is :feature
          and u32.of(costs.get_or_insert(column.cost.bits(), costs.size)) is some(cost_number) {
        varying = members_where(column.ranges, range => range.low != range.high)
        Parts { fixed: u64(cost_number) << 16, varying }
      } else {
        Parts { fixed: first_own_role + u64(t), varying: 0 }
      }
    )
  }

  Roles { by_trait }
}

pub fn Roles.of(self, trait_index: Size, members: Members) -> Role {
  proved require trait_index < @by_trait.size

  Parts { fixed, varying } = @by_trait[trait_index]
  fixed | u64(varying & members)
}

pub fn Roles.label(self, state: State) -> Label {
  proved require every t in state.observed { t < @by_trait.size }
  claim never panics

  var roles = state.observed.map(t => @of(t, state.members))
  roles.sort()

  // A role has most of its bits in common with the one before it, so only the others are written.
  var label = Label(), last: Role = 0
  label.reserve(roles.size + leb128.max_size)
  for role in roles {
    leb128.put(edit label, role ^ last)
    last = role
  }

  label
}
