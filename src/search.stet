// Finds a table that has a given weight, to show as an example.
import big { Nat }
import ./network { Network }

// A node that's being explored, and the weight that the rest of the table has to have.
data Visit { node: Size, needed: Nat, steps_tried: Size = 0 }

// Returns the count for each step of a path through the network. Some table has to have this
// weight.
pub fn path_with_weight(network: Network, weight: Nat) -> List<Int> {
  var trail: List<Visit> = [Visit { node: 0, needed: weight }], seen = Set<(Size, Size, Nat)>()
  while trail.size < network.layers.size {
    var visit = trail.pop() else panic("some table has this weight")
    depth = trail.size
    step = network.layers[depth][visit.node].steps.get(visit.steps_tried) else continue
    visit.steps_tried += 1
    division = visit.needed.div_rem(step.ways.value) else panic("a step has at least one way")
    trail.push(visit)

    needed = division.quotient
    endings = network.layers[depth + 1][step.next].endings
    is_possible = division.remainder.is_zero()
      and endings.lightest.compare(needed) <= 0
      and needed.compare(endings.heaviest) <= 0
    if is_possible and not seen.has((depth, step.next, needed)) {
      seen.add((depth, step.next, needed))
      trail.push(Visit { node: step.next, needed })
    }
  }

  List.filled_by(trail.size - 1, depth => {
    visit = trail[depth]
    network.layers[depth][visit.node].steps[visit.steps_tried - 1].count
  })
}
