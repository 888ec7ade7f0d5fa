// Follows values from call to call, to find the groups that travel together.
import ./golang { Call, FunctionId, Package, VariableId }
import ./signature { Signature }

pub type GroupSize = Int where it >= 2

// The variables that hold a group's values in one function.
pub type Carrier = List<VariableId>

// Carriers that calls connect. Each lists its variables in the same order.
pub data Group { carriers: List<Carrier> }

// A function with n parameters can be in 2^n groups. So the search skips a carrier whose variables
// are each in this many already. Those that calls pass directly are found first.
const max_carriers_per_variable = 200

// Maps the variables on one side of a call to those on its other side.
type Hop = Map<VariableId, VariableId>

// Finds the groups among the variables that no signature has packed. Groups may overlap.
pub type Search {
  package: read Package,
  min_size: GroupSize,
  hops: List<Hop> = [],
  hops_from: List<List<Size>>,  // for each variable
  carrier_counts: List<Int>,    // for each variable
  seeds: Deque<Carrier> = Deque(),
  narrowed: Deque<Carrier> = Deque(),  // These may be many, so they wait for the other seeds.
  visited: Set<Carrier> = Set(),  // each one sorted
  pub readonly cut_short: Set<FunctionId> = Set(),  // The limit skipped a carrier in each of these.
}

pub fn Search.new(package: Package, signatures: [Signature], min_size: GroupSize) -> Search {
  var search = Search {
    package,
    min_size,
    hops_from: List.filled(package.variables.size, List<Size>()),
    carrier_counts: List.filled(package.variables.size, 0),
  }

  for call in package.calls {
    hop = forwarded(package, signatures, call)
    if hop.size < min_size { continue }
    search.seeds.push_back(hop.values())
    search.add_hop(Map.of(hop.entry_list(), entry => (entry.value, entry.key)))
    search.add_hop(hop)
  }

  search
}

pub fn Search.next(edit self) -> Group? {
  while (@seeds.pop_front() else @narrowed.pop_front()) is some(seed) {
    if @visit(seed) { return @follow(seed) }
  }

  none
}

// Also looks for the groups that have all but one of this one's values.
pub fn Search.narrow(edit self, group: Group) {
  carrier = group.carriers[0]
  if carrier.size <= @min_size { return }
  for left_out in carrier { @narrowed.push_back(carrier.filter(id => id != left_out)) }
}

// Maps each variable that a call passes to the parameter that it becomes.
fn forwarded(package: Package, signatures: [Signature], call: Call) -> Hop {
  var hop = Hop()
  for position, parameter in package.functions[call.callee].parameters {
    if not (parameter.obstacle is none and signatures[call.callee].is_free(position)) { continue }
    id = call.arguments[position].variable else continue
    variable = package.variables[id]
    is_packed = variable.position is some(own) and signatures[variable.function].is_packed(own)
    is_same_type = variable.type_id == package.variables[parameter.variable].type_id
    if is_same_type and not is_packed and not hop.has(id) { hop[id] = parameter.variable }
  }

  hop
}

fn Search.add_hop(edit self, take hop: Hop) {
  for id, _ in hop { @hops_from[id].push(@hops.size) }
  @hops.push(hop)
}

// Returns whether the carrier is new, and worth following.
fn Search.visit(edit self, carrier: Carrier) -> Bool {
  key = carrier.sorted()
  if @visited.has(key) { return false }
  if carrier.all(id => @carrier_counts[id] >= max_carriers_per_variable) {
    @cut_short.add(@package.variables[carrier[0]].function)
    return false
  }

  @visited.add(key)
  for id in carrier { @carrier_counts[id] += 1 }
  true
}

// Goes up and down the calls that pass all of the seed. Where a call passes only some of it, or
// only some of it can become fields, that part becomes a seed too, since more functions may take
// it.
fn Search.follow(edit self, seed: Carrier) -> Group {
  var carriers: List<Carrier> = [seed], next = 0
  while next < carriers.size {
    carrier = carriers[next]
    fields = carrier.filter(id => @package.can_be_field(id))
    if @min_size <= fields.size < carrier.size { @seeds.push_back(fields) }

    for hop in Set.of(carrier.flat_map(id => copy @hops_from[id])) {
      across = carrier.filter_map(id => @hops[hop].get(id))
      if across.size == carrier.size {
        if @visit(across) { carriers.push(across) }
      } else if across.size >= @min_size {
        @seeds.push_back(across)
      }
    }

    next += 1
  }

  Group { carriers }
}
