// The slots of a function with one call, after packing these parameters.
fn slots_after(effects: [Effect], packs: [List<Size>]) -> List<Slot>? {
  var signature = Signature.new(false, [effects])
  for positions in packs {
    if not signature.pack(positions) { return none }
  }

  signature.slots(effects.size)
}

test "a struct takes the first place that keeps side effects in order" {
  expect slots_after([:acts, :acts, :inert], [[2, 0]]) == [:packed(0, [0, 2]), :single(1)]
  expect slots_after([:inert, :acts, :reads], [[0, 2]]) == [:single(1), :packed(0, [0, 2])]
  expect slots_after([:reads, :reads, :reads], [[0, 2]]) == [:packed(0, [0, 2]), :single(1)]
  expect slots_after([:acts, :acts, :acts], [[1, 0]]) == [:packed(0, [0, 1]), :single(2)]
  expect slots_after([:acts, :reads, :acts], [[0, 2]]) is none
}

test "a pack's place allows for where another has moved its arguments" {
  calls: List<List<Effect>> = [
    [:inert, :inert, :acts, :acts, :inert],
    [:acts, :inert, :inert, :inert, :acts],
  ]

  var alone = Signature.new(false, calls), together = Signature.new(false, calls)
  expect alone.pack([1, 4]) and alone.packs.map(pack => pack.anchor) == [1]
  expect together.pack([0, 3]) and together.pack([1, 4])
  expect together.packs.map(pack => pack.anchor) == [3, 4]
}

test "a parameter is packed once, and never in a pinned function" {
  expect slots_after([:inert, :inert, :inert], [[0, 1], [1, 2]]) is none

  var pinned = Signature.new(true, [])
  expect not pinned.pack([0, 1])
}

type Position = Size where it < 6

test "slots hold each value once, with its own pack, and side effects in order" (
  effects: [Effect; 6],
  proposals: List<(Position, Position)>,
) {
  var signature = Signature.new(false, [copy effects[..]])
  for (first, second) in proposals {
    if first != second { _ = signature.pack([first, second]) }
  }

  var written = List<Size>()
  for slot in signature.slots(6) {
    match slot {
      :single(position) => {
        expect signature.is_free(position)
        written.push(position)
      }
      :packed(pack, positions) => {
        expect positions == signature.packs[pack].positions.sorted()
        written.extend(positions)
      }
    }
  }

  expect written.sorted() == [0, 1, 2, 3, 4, 5]
  expect written.filter(position => effects[position] == :acts).is_sorted()
}
