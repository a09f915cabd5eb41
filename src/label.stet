// How the searches tell apart the states that have the same members. They remember millions of
// states, so a label is packed into a few bytes for each trait that was observed.
import leb128
import ./odds { State }

pub type Label = List<u8>

pub fn of(state: State) -> Label {
  var label = Label(), last = 0
  for t in state.observed {
    leb128.put_signed(edit label, t - last)
    last = t
  }

  label
}
