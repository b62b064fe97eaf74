// Why filling the outputs from the back puts each edge in its place.

part of fanout

// Whether the edges into the effects from `first` on have been filled in, and also the first
// `count` into the effect before those.
spec fn is_filled_to(
  first: Int,
  count: Int,
  graph: Graph,
  ends: [Size],
  starts: [Int],
  outputs: [EffectId],
) -> Bool {
  if not 0 <= first <= graph.effects.size { return false }
  inputs = if first == 0 { [] } else { graph.effects[first - 1].inputs }
  0 <= count <= inputs.size and starts.size == ends.size and every id in 0..ends.size {
    0 <= starts[id] <= ends[id] <= outputs.size
      and starts[id] + inputs[..count].count_of(id)
        == end_before(ends, id) + count_uses(graph.effects[..first], id)
      and every output: EffectId {
        outputs[starts[id]..ends[id]].count_of(output)
          == if output >= first {
            graph.count_edges(id, output)
          } else if output == first - 1 {
            inputs[..count].count_of(id)
          } else {
            0
          }
      }
  }
}

proof fn fills_one_more(
  output: EffectId,
  at: Int,
  graph: Graph,
  ends: [Size],
  starts: [Int],
  outputs: [EffectId],
) {
  require 0 <= output < graph.effects.size, 0 <= at < graph.effects[output].inputs.size
  require are_ends(ends, graph), is_filled_to(output + 1, at, graph, ends, starts, outputs)

  inputs = graph.effects[output].inputs
  input = inputs[at]
  place = starts[input] - 1
  claim 0 <= place < outputs.size
  moved = starts.with_item_at(input, place)
  filled = outputs.with_item_at(place, output)
  claim is_filled_to(output + 1, at + 1, graph, ends, moved, filled)

  prove inputs[..at].count_of(input) < inputs.count_of(input)
  prove end_before(ends, input) <= place < ends[input]
  prove every id in 0..ends.size { id == input or place < starts[id] or place >= ends[id] }
  prove every id in 0..ends.size {
    id == input or filled[moved[id]..ends[id]] == outputs[starts[id]..ends[id]]
  }

  prove filled[place..ends[input]] == [output] + outputs[starts[input]..ends[input]]
}
