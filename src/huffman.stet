// A Huffman code gives the fewest two-way questions, on average, that can share out some specimens
// among names.

// More than the rounding error of the limits. Otherwise a remainder that should be 0 could get a
// name of its own, and add a question for all of another name's specimens.
const margin = 1e-13

// Each name can take no more of the `total` specimens than its limit. It's cheapest to fill the
// largest first, and then to part them by a Huffman code.
pub fn fewest_questions(edit limits: [F64], total: F64) -> F64 {
  claim never panics

  limits.sort_by(limit => limit)
  var left = total * (1.0 - margin), unused = limits.size
  while unused > 0 and left > 0.0 {
    decreases unused

    unused -= 1
    limits[unused] = min(limits[unused], left)
    left -= limits[unused]
  }

  code_length(edit limits[unused..]) / total
}

// Joins the two lightest groups until one is left. Each join is a question for all that's in them.
// The weights are in rising order.
fn code_length(edit weights: [F64]) -> F64 {
  var length = 0.0
  for at in 1..weights.size {
    if weights[at - 1] == 0.0 { continue }
    weights[at] += weights[at - 1]
    length += weights[at]
    for next in at + 1..weights.size {
      if weights[next - 1] <= weights[next] { break }
      weights.swap(next - 1, next)
    }
  }

  length
}
