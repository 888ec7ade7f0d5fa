// A function's new parameter list. Whatever the search finds has to be accepted here, so this
// module is where the rules about signatures are kept.
import ./golang { Call, Effect, Package }

// Parameters of one function that are replaced by one struct.
pub data Pack {
  positions: List<Size>,  // in the order of the struct's fields
  anchor: Size,           // the one of them whose place the struct takes
}

pub type Signature {
  pub readonly is_pinned: Bool,
  // The effects of the arguments of each call to the function.
  pub readonly calls: List<List<Effect>>,
  pub readonly packs: List<Pack>,
}
  // A pinned function keeps its signature.
  claim if @is_pinned { @packs.is_empty() }
  // No parameter joins two bundles.
  claim every later in 0..@packs.size {
    every earlier in 0..later {
      every position in @packs[later].positions { not @packs[earlier].positions.has(position) }
    }
  }
  claim every pack in @packs { pack.positions.has(pack.anchor) }
  claim every effects in @calls { is_safe(@packs, effects) }

// Whether two arguments can change places without either noticing.
spec fn can_swap(first: Effect, second: Effect) -> Bool {
  (first != :acts or second == :inert) and (second != :acts or first == :inert)
}

spec fn is_safe(packs: [Pack], effects: [Effect]) -> Bool {
  every later in 0..effects.size {
    every earlier in 0..later {
      place(packs, earlier) <= place(packs, later) or can_swap(effects[earlier], effects[later])
    }
  }
}

pub fn Signature.new(is_pinned: Bool, take calls: List<List<Effect>>) -> Signature {
  claim result.is_pinned == is_pinned and result.calls == old calls and result.packs.is_empty()

  Signature { is_pinned, calls, packs: [] }
}

pub spec fn effects_of(call: Call) -> [Effect] { call.arguments.map(argument => argument.effect) }

// The signature has the function's pin and all of its calls, so its rules are about that function.
pub spec fn Signature.is_of(self, package: Package, id: Int) -> Bool {
  0 <= id < package.functions.size
    and @is_pinned == (package.functions[id].pin is not none)
    and every call in package.calls { call.callee != id or @calls.has(effects_of(call)) }
}

pub spec fn are_of(signatures: [Signature], package: Package) -> Bool {
  signatures.size == package.functions.size
    and every id in 0..signatures.size { signatures[id].is_of(package, id) }
}

// Returns the unchanged signature of each function.
pub fn all_of(package: Package) -> List<Signature> {
  claim are_of(result, package)
  claim every signature in result { signature.packs.is_empty() }

  var calls = List.filled(package.functions.size, Set<List<Effect>>())
  for index, call in package.calls {
    invariant calls.size == package.functions.size
    invariant every done in package.calls[..index] {
      done.callee < calls.size and calls[done.callee].has(effects_of(done))
    }

    calls[call.callee].add(call.arguments.map(argument => argument.effect))
  }

  List.filled_by(
    calls.size,
    id => Signature.new(package.functions[id].pin is not none, calls[id].keys()),
  )
}

table order_matters(first: Effect, second: Effect) -> Bool {
  :acts  | :acts or :reads => true
  :reads | :acts           => true
  _      | _               => false
}

// Where the value that was at `position` is now passed.
fn place(packs: [Pack], position: Size) -> Size {
  if packs.first_where(pack => pack.positions.has(position)) is some(pack) {
    pack.anchor
  } else {
    position
  }
}

// A struct's literal lists its fields in the old order, so values with the same place are fine.
fn keeps_order(packs: [Pack], effects: [Effect]) -> Bool {
  claim result == is_safe(packs, effects)

  every later in 0..effects.size {
    every earlier in 0..later {
      not order_matters(effects[earlier], effects[later])
        or place(packs, earlier) <= place(packs, later)
    }
  }
}

pub fn Signature.is_packed(self, position: Size) -> Bool {
  @packs.any(pack => pack.positions.has(position))
}

pub fn Signature.is_free(self, position: Size) -> Bool {
  not @is_pinned and not @is_packed(position)
}

// Packs these parameters, in the first of their places that keeps every call's side effects in
// order. Returns false if there's no such place, or one of them isn't free.
pub fn Signature.pack(edit self, positions: [Size]) -> Bool {
  claim @is_pinned == old @is_pinned and @calls == old @calls
  claim if not result { @packs == old @packs }
  claim if result {
    @packs.size == old @packs.size + 1 and @packs[..old @packs.size] == old @packs
  }

  claim if result { @packs[old @packs.size].positions == positions }

  // It refuses only when it has to, and takes the first place that will do.
  claim result == any anchor in positions { (old self).can_pack(positions, anchor) }
  claim if result {
    every anchor in positions {
      if (old self).can_pack(positions, anchor) { @packs[old @packs.size].anchor <= anchor }
    }
  }

  if @is_pinned or not positions.all(position => @is_free(position)) { return false }
  for anchor in positions.sorted() {
    packs = @packs + [Pack { positions, anchor }]
    if @calls.all(effects => keeps_order(packs, effects)) {
      @packs = packs
      return true
    }
  }

  false
}

spec fn Signature.can_pack(self, positions: [Size], anchor: Size) -> Bool {
  not @is_pinned
    and (every pack in @packs {
      every position in positions { not pack.positions.has(position) }
    })
    and every effects in @calls { is_safe(@packs + [Pack { positions, anchor }], effects) }
}

// No value is lost or repeated.
pub spec fn has_each_once(order: [Size], count: Int) -> Bool {
  order.size == count and every position in 0..count { order.has(position) }
}

// An argument with side effects changes places only with arguments that can't notice.
pub spec fn runs_as_before(order: [Size], effects: [Effect]) -> Bool {
  every second in 0..order.size {
    every first in 0..second {
      if order[second] < order[first] < effects.size {
        can_swap(effects[order[first]], effects[order[second]])
      }
    }
  }
}

// Returns the old positions of `count` values, in the order in which they're now written.
fn Signature.new_order(self, count: Size) -> List<Size> {
  claim has_each_once(result, count)
  claim every effects in @calls { runs_as_before(result, effects) }
  claim every second in 0..result.size {
    every first in 0..second {
      result[first] != result[second]
        and place(@packs, result[first]) <= place(@packs, result[second])
    }
  }

  var order: List<Size> = List.filled_by(count, position => position)
  order.sort_by(position => (place(@packs, position), position))
  order
}

// One of the new parameters or arguments. A pack is given by its index in `packs`.
pub type Slot = single(position: Size) | packed(pack: Size, positions: List<Size>)

pub spec fn Slot.positions(self) -> [Size] {
  match self {
    :single(position) => [position]
    :packed(_, positions) => positions
  }
}

// The old positions of the values in these slots, from left to right.
pub spec fn written(slots: [Slot]) -> [Size] { slots.flat_map(slot => slot.positions()) }

// Groups `count` parameters or arguments as they're now written.
pub fn Signature.slots(self, count: Size) -> List<Slot> {
  claim has_each_once(written(result), count)
  claim every effects in @calls { runs_as_before(written(result), effects) }
  claim every slot in result { @is_right(slot) }

  // A pack is never split between two slots.
  claim every second in 0..result.size {
    every first in 0..second {
      if result[first] is :packed(earlier, _) and result[second] is :packed(later, _) {
        earlier != later
      }
    }
  }

  order = @new_order(count)
  runs = order.chunks_by(position => place(@packs, position))
  prove runs.flat_map(run => run) == order
  prove every run in runs {
    run.size > 0 and every position in run { place(@packs, position) == place(@packs, run[0]) }
  }

  prove every run in runs {
    every second in 0..run.size {
      every first in 0..second { run[first] != run[second] }
    }
  }

  prove every i in 1..runs.size { place(@packs, runs[i - 1][0]) != place(@packs, runs[i][0]) }
  prove every i in 1..runs.size { place(@packs, runs[i - 1][0]) < place(@packs, runs[i][0]) }
  prove every second in 0..runs.size {
    every first in 0..second {
      place(@packs, runs[first][0]) < place(@packs, runs[second][0])
    }
  }

  slots = runs.map(run => @slot_of(run))
  proof flat_map_same(slots, slot => slot.positions(), runs, run => run)
  prove written(slots) == order
  slots
}

// A value is in its own pack's slot, or else by itself.
spec fn Signature.is_right(self, slot: Slot) -> Bool {
  match slot {
    :single(position) => not @is_packed(position)
    :packed(pack, positions) => pack < @packs.size
      and every position in positions { @packs[pack].positions.has(position) }
  }
}

fn Signature.slot_of(self, run: [Size]) -> Slot {
  proved require run.size > 0
    and every position in run { place(@packs, position) == place(@packs, run[0]) }
  proved require every second in 0..run.size {
    every first in 0..second { run[first] != run[second] }
  }

  claim result.positions() == run and @is_right(result)

  match @packs.find_where(pack => pack.positions.has(run[0])) {
    some(pack) => Slot.packed(pack, run)
    none => Slot.single(run[0])
  }
}
