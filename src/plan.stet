// Ranks the groups by how many arguments they'd remove, and chooses which become structs.
part proofs/plan

import ./golang { FunctionId, Package, VariableId }
import ./groups { Carrier, Group, GroupSize, Search }
import ./signature { Pack, Signature }

// A function that takes a bundle. `pack` is an index in its signature's packs.
pub data Receiver { function: FunctionId, pack: Size, parameters: Carrier }

// A group that can become a struct. Carriers list their variables in the order of its fields.
pub data Bundle {
  carriers: List<Carrier>,
  receivers: List<Receiver>,       // in the order that they're declared
  home: Receiver,                  // The struct is declared above this one.
  out_of_order: List<FunctionId>,  // These would take it too, but for their calls' side effects.
  calls: Int,                      // to each receiver, added up
  removed_arguments: Int,
  order_chosen: Size = 0,  // how many were chosen before it, by the search or by the user
}

pub data Plan {
  bundles: List<Bundle>,        // best first
  signatures: List<Signature>,  // for each of the package's functions
  cut_short: List<FunctionId>,  // Some round may have missed a group in these. They're in order.
}

// A bundle, with the signatures that its receivers would get.
data Candidate { bundle: Bundle, signatures: Map<FunctionId, Signature> }

// The pack is made of just the receiver's parameters.
spec fn Receiver.is_in(self, packs: [Pack], package: Package) -> Bool {
  @pack < packs.size and packs[@pack].positions == positions_of(package, @parameters)
}

spec fn positions_of(package: Package, carrier: [VariableId]) -> [Size] {
  opaque
  carrier.filter_map(id => package.variables.get(id)?.position)
}

spec fn Bundle.is_in(self, signatures: [Signature], package: Package) -> Bool {
  every receiver in @receivers {
    receiver.function < signatures.size
      and receiver.is_in(signatures[receiver.function].packs, package)
  }
}

spec fn Bundle.shares_pack(self, other: Bundle) -> Bool {
  any own in @receivers {
    any theirs in other.receivers { own.function == theirs.function and own.pack == theirs.pack }
  }
}

// All that `make` claims, for a plan that's made another way.
pub spec fn Plan.keeps_rules(self, package: Package) -> Bool {
  signature.are_of(@signatures, package)
    and (every id, function in package.functions {
      function.pin is none or @signatures[id].packs.is_empty()
    })
    and (every bundle in @bundles { bundle.is_in(@signatures, package) })
    and every later in 0..@bundles.size {
      every earlier in 0..later {
        @bundles[earlier].removed_arguments >= @bundles[later].removed_arguments
          and not @bundles[earlier].shares_pack(@bundles[later])
      }
    }
}

// No parameter is packed but for one of these bundles.
pub spec fn have_all_packs(bundles: [Bundle], signatures: [Signature]) -> Bool {
  every id in 0..signatures.size {
    every pack in 0..signatures[id].packs.size {
      any bundle in bundles { has_pack(bundle.receivers, id, pack) }
    }
  }
}

spec fn has_pack(receivers: [Receiver], function: Int, pack: Int) -> Bool {
  any receiver in receivers { receiver.function == function and receiver.pack == pack }
}

// What would come of making a group into a struct.
data Assessment {
  candidate: Candidate?,  // none unless at least two functions can take the group
  // A function has parameters for the group, but can't take it. It might take fewer of its values.
  is_hindered: Bool,
}

// Choosing a bundle changes the groups that it overlaps, so each round searches again.
pub fn make(package: Package, min_size: GroupSize) -> Plan {
  claim signature.are_of(result.signatures, package)
  claim every id, function in package.functions {
    function.pin is none or result.signatures[id].packs.is_empty()
  }

  claim every later in 0..result.bundles.size {
    every earlier in 0..later {
      result.bundles[earlier].removed_arguments >= result.bundles[later].removed_arguments
    }
  }

  // No parameter joins two bundles: each has packs of its own, and a signature's packs are apart.
  claim every bundle in result.bundles { bundle.is_in(result.signatures, package) }
  claim every later in 0..result.bundles.size {
    every earlier in 0..later {
      not result.bundles[earlier].shares_pack(result.bundles[later])
    }
  }

  call_counts = count_calls(package)
  var chosen = List<Candidate>(), signatures = signature.all_of(package)
  var cut_short = Set<FunctionId>()
  loop {
    invariant signature.are_of(signatures, package) and are_chosen(chosen, signatures, package)

    candidates = find_candidates(package, signatures, call_counts, min_size, edit cut_short)
    if candidates.is_empty() { break }

    won = winners(candidates)
    for index, candidate in won {
      invariant signature.are_of(signatures, package) and are_chosen(chosen, signatures, package)
      invariant every waiting in index..won.size { won[waiting].is_for(package, signatures) }

      winner = candidate.chosen_after(chosen.size)
      spec before = signatures
      winner.adopt(edit signatures)
      proof stays_chosen(chosen, winner, before, signatures, package)
      prove every waiting in index + 1..won.size { won[waiting].is_for(package, signatures) } by {
        stays_for(won[waiting], winner, before, signatures, package)
      }

      chosen.push(winner)
    }
  }

  bundles = best_first(chosen).map(winner => copy winner.bundle)
  Plan { bundles, signatures, cut_short: cut_short.keys().sorted() }
}

// A plan whose bundles the user chooses, one at a time.
pub type Draft {
  package: read Package,
  call_counts: List<Int>,
  pub readonly signatures: List<Signature>,
  chosen: List<Candidate> = [],
}
  claim signature.are_of(@signatures, @package) and are_chosen(@chosen, @signatures, @package)
  claim have_all_packs(@bundles(), @signatures)

pub spec fn Draft.bundles(self) -> [Bundle] { @chosen.map(candidate => candidate.bundle) }
pub spec fn Draft.is_of(self, package: Package) -> Bool { identical(@package, package) }

// It has the same bundles, and one more that's chosen after them.
pub spec fn Draft.extends(self, earlier: Draft) -> Bool {
  count = earlier.bundles().size
  @bundles().size == count + 1
    and @bundles()[..count] == earlier.bundles()
    and @bundles()[count].order_chosen == count
}

pub fn Draft.new(package: Package) -> Draft {
  claim result.is_of(package) and result.bundles().is_empty()

  Draft { package, call_counts: count_calls(package), signatures: signature.all_of(package) }
}

// Adds a bundle that's taken as each of these carriers, or else returns false and adds nothing.
// They're placed in this order, which has to list the functions as they're declared.
pub fn Draft.add(edit self, carriers: [Carrier]) -> Bool {
  claim identical(@package, old @package)
  claim if not result { identical(self, old self) }
  claim if result {
    @extends(old self)
      and @bundles().last() is some(added)
      and added.receivers.map(receiver => receiver.parameters) == carriers
  }

  assessment = assess(@package, @signatures, @call_counts, carriers)
  candidate = assessment.candidate?.chosen_after(@chosen.size) else return false
  if candidate.bundle.receivers.size < carriers.size { return false }

  spec before = @signatures
  candidate.adopt(edit @signatures)
  proof stays_chosen(@chosen, candidate, before, @signatures, @package)
  @chosen.push(candidate)
  true
}

pub fn Draft.finish(self) -> Plan {
  claim result.keeps_rules(@package) and have_all_packs(result.bundles, result.signatures)
  claim is_permutation(result.bundles, @bundles())

  bundles = best_first(@chosen).map(candidate => copy candidate.bundle)
  Plan { bundles, signatures: @signatures, cut_short: [] }
}

fn count_calls(package: Package) -> List<Int> {
  var counts = List.filled(package.functions.size, 0)
  for call in package.calls { counts[call.callee] += 1 }
  counts
}

fn Candidate.chosen_after(self, count: Size) -> Candidate {
  Candidate { bundle: Bundle { ..@bundle, order_chosen: count }, signatures: @signatures }
}

fn Candidate.adopt(self, edit signatures: List<Signature>) {
  claim @turns(old signatures, signatures)

  for function, packed in @signatures {
    invariant every id in 0..signatures.size {
      signatures[id]
        == if @signatures.has(id) and not _rest.has(id) {
          @signatures[id]
        } else {
          (old signatures)[id]
        }
    }

    signatures[function] = packed
  }
}

fn find_candidates(
  package: Package,
  signatures: [Signature],
  call_counts: [Int],
  min_size: GroupSize,
  edit cut_short: Set<FunctionId>,
) -> List<Candidate> {
  proved require signature.are_of(signatures, package)
  claim every candidate in result { candidate.is_for(package, signatures) }

  var search = Search(package, signatures, min_size), candidates = List<Candidate>()
  while search.next() is some(group) {
    assessment = assess(package, signatures, call_counts, in_declared_order(group))
    if assessment.is_hindered { search.narrow(group) }
    if assessment.candidate is some(candidate) { candidates.push(candidate) }
  }

  cut_short.add_all(search.cut_short)
  candidates
}

spec fn Bundle.overlaps(self, other: Bundle) -> Bool {
  any own in @receivers {
    any theirs in other.receivers { own.function == theirs.function }
  }
}

// Returns the candidates that are chosen in this round.
fn winners(candidates: [Candidate]) -> List<Candidate> {
  claim every winner in result { candidates.has(winner) }

  // No group is chosen ahead of an overlapping one that removes more arguments.
  claim every winner in result {
    every other in candidates {
      if other.bundle.overlaps(winner.bundle) {
        other.bundle.removed_arguments <= winner.bundle.removed_arguments
      }
    }
  }

  // One of those that remove the most is always chosen.
  claim every other in candidates {
    result.size > 0 and result[0].bundle.removed_arguments >= other.bundle.removed_arguments
  }

  claim every later in 0..result.size {
    every earlier in 0..later { not result[earlier].bundle.overlaps(result[later].bundle) }
  }

  ranked = best_first(candidates)
  functions = ranked.map(it => it.bundle.receivers.map(receiver => receiver.function))
  chosen = unbeaten(functions)

  // `unbeaten` sees every receiver's function, so what it keeps apart doesn't overlap.
  prove every index in 0..ranked.size {
    every receiver in ranked[index].bundle.receivers { functions[index].has(receiver.function) }
  }

  prove every kept in chosen {
    every better in 0..kept { not ranked[better].bundle.overlaps(ranked[kept].bundle) }
  }

  prove if ranked.size > 0 {
    is_unbeaten(functions, 0) and chosen.has(0) and chosen[0] == 0
  }

  chosen.map(index => copy ranked[index])
}

// A tie goes to the bundle with more fields, and then to the one declared first.
fn best_first(candidates: [Candidate]) -> List<Candidate> {
  claim is_permutation(result, candidates)
  claim every later in 0..result.size {
    every earlier in 0..later {
      result[earlier].bundle.removed_arguments >= result[later].bundle.removed_arguments
    }
  }

  var ranked = candidates.sorted_by(candidate => tie_break(candidate.bundle))
  ranked.sort_by(candidate => -candidate.bundle.removed_arguments)  // Sorting is stable.
  ranked
}

fn tie_break(bundle: Bundle) -> (Int, Carrier) {
  first = bundle.receivers[0].parameters
  (-first.size, first.sorted())
}

// Takes the functions of each candidate, best first. Returns the candidates that share none with a
// better one. The others wait for the next round, even if the better one has to wait too.
fn unbeaten(ranked: [List<FunctionId>]) -> List<Size> {
  claim every index in 0..ranked.size {
    if is_unbeaten(ranked, index) { result.has(index) }
  }

  claim every later in 0..result.size {
    every earlier in 0..later { result[earlier] < result[later] }
  }

  claim every kept in result { kept < ranked.size and is_unbeaten(ranked, kept) }

  var chosen = List<Size>(), wanted = Set<FunctionId>()
  for index, functions in ranked {
    invariant every kept in chosen { kept < index }
    invariant every function in wanted {
      any done in 0..index { ranked[done].has(function) }
    }

    invariant every done in 0..index {
      every function in ranked[done] { wanted.has(function) }
    }

    if functions.all(function => not wanted.has(function)) { chosen.push(index) }
    wanted.extend(functions)
  }

  chosen
}

spec fn is_unbeaten(ranked: [List<FunctionId>], index: Size) -> Bool {
  every better in 0..index {
    every function in ranked[better] { not ranked[index].has(function) }
  }
}

fn assess(
  package: Package,
  signatures: [Signature],
  call_counts: [Int],
  carriers: [Carrier],
) -> Assessment {
  proved require signature.are_of(signatures, package)
  claim if result.candidate is some(candidate) { candidate.is_for(package, signatures) }
  claim if result.candidate is some(candidate) {
    adds_only(signatures, candidate.signatures, candidate.bundle.receivers)
      and is_all_or_fewer(candidate.bundle.receivers, carriers)
  }

  var packed = Map<FunctionId, Signature>(), receivers = List<Receiver>()
  var out_of_order = List<FunctionId>(), is_hindered = false
  for index, carrier in carriers {
    invariant every function, trial in packed { trial.is_of(package, function) }
    invariant adds_to(signatures, packed, receivers, package)
    invariant adds_only(signatures, packed, receivers)
    invariant is_all_or_fewer(receivers, carriers[..index])

    positions = field_positions(package, carrier) else continue
    function = package.variables[carrier[0]].function
    var trial = copy (packed.get(function) else signatures[function])
    if trial.pack(positions) {
      receivers.push(Receiver { function, pack: trial.packs.size - 1, parameters: carrier })
      packed[function] = trial
    } else {
      is_hindered = true
      if positions.all(position => trial.is_free(position)) { out_of_order.push_unique(function) }
    }
  }

  if packed.size < 2 { return Assessment { candidate: none, is_hindered } }

  // A part of the group may have other receivers, and so a home.
  first = find_home(package, receivers.map(receiver => receiver.function))
    else return Assessment { candidate: none, is_hindered: true }
  home = receivers[first]
  calls = receivers.sum(receiver => call_counts[receiver.function])
  removed_arguments = calls * (home.parameters.size - 1)
  candidate = Candidate {
    bundle: Bundle { carriers, receivers, home, out_of_order, calls, removed_arguments },
    signatures: packed,
  }

  Assessment { candidate, is_hindered }
}

// Sorts the carriers, and puts each one's variables in the order that the first has them.
fn in_declared_order(group: Group) -> List<Carrier> {
  carriers = group.carriers.sorted_by(declared_place)
  fields = List.filled_by(carriers[0].size, field => field).sorted_by(field => carriers[0][field])
  carriers.map(carrier => fields.map(field => carrier[field]))
}

// Parameters are numbered as they're declared, and before all other variables.
pub fn declared_place(carrier: Carrier) -> Carrier { carrier.sorted().reversed() }

// Returns none unless each variable is a parameter that can become a field.
fn field_positions(package: Package, carrier: Carrier) -> List<Size>? {
  claim if result is some(positions) { positions == positions_of(package, carrier) }

  if not carrier.all(id => package.can_be_field(id)) { return none }
  carrier.filter_map(id => package.variables[id].position)
}

// Finds the first of the functions whose file is in every build that any of the others is in. That
// file has just the conditions that all of them have.
pub fn find_home(package: Package, functions: [FunctionId]) -> Size? {
  conditions =
    functions.map(id => Set.of(package.files[package.functions[id].file].build_conditions))
  var shared_by_all = copy conditions[0]
  for own in conditions { shared_by_all = shared_by_all.intersection(own) }
  conditions.find(shared_by_all)
}
