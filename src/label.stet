// How the searches tell apart the states that have the same members.
//
// The members of a state all gave the same answer about each feature that was observed. So all that
// matters about such a feature is which of them vary in it, and what it would have cost. Two states
// that observed different features, but alike in that, have the same shares and the same choices
// left. They get the same label, and so are searched only once.
import leb128
import ./chart { Chart }
import ./odds { Members, State, members_where }

// The searches remember millions of these, so each observed trait is packed into a few bytes.
pub type Label = List<u8>

// What matters about an observed trait. For a feature, it's the first feature with the same cost,
// and the species that vary. For a measurement, it's the trait itself, and no species.
pub type Role = (Size, Members)

pub type Roles { by_trait: List<Role> }

pub spec fn Roles.is_for(self, chart: Chart) -> Bool { @by_trait.size == chart.traits.size }

pub fn Roles.new(chart: Chart) -> Roles {
  claim never panics
  claim result.is_for(chart)

  var by_trait = List<Role>(), first_by_cost = Map<u64, Size>()
  for t, column in chart.traits {
    by_trait.push(
      if column.kind is :feature {
        varying = members_where(column.ranges, range => range.low != range.high)
        (first_by_cost.get_or_insert(column.cost.bits(), t), varying)
      } else {
        (t, 0)
      }
    )
  }

  Roles { by_trait }
}

pub fn Roles.of(self, trait_index: Size, members: Members) -> Role {
  proved require trait_index < @by_trait.size

  (stand_in, varying) = @by_trait[trait_index]
  (stand_in, varying & members)
}

pub fn Roles.label(self, state: State) -> Label {
  proved require every t in state.observed { t < @by_trait.size }
  claim never panics

  var roles = state.observed.map(t => @of(t, state.members))
  roles.sort()

  var label = Label(), last = 0
  for (stand_in, varying) in roles {
    leb128.put_signed(edit label, stand_in - last)
    leb128.put(edit label, varying)
    last = stand_in
  }

  label
}
