// Why the bundles of earlier rounds keep their packs, and later ones get packs of their own.
part of plan

// The candidate was assessed with these signatures, or with some that are the same in its
// functions.
spec fn Candidate.is_for(self, package: Package, signatures: [Signature]) -> Bool {
  (every function, packed in @signatures { packed.is_of(package, function) })
    and adds_to(signatures, @signatures, @bundle.receivers, package)
}

// The trial signatures only add packs to the current ones, and the receivers have the new packs.
spec fn adds_to(
  signatures: [Signature],
  trial: Map<FunctionId, Signature>,
  receivers: [Receiver],
  package: Package,
) -> Bool {
  (every function, packed in trial {
    function < signatures.size
      and signatures[function].packs.is_prefix_of(packed.packs)
      and any receiver in receivers { receiver.function == function }
  })
    and every receiver in receivers {
      trial.get(receiver.function) is some(packed)
        and receiver.is_in(packed.packs, package)
        and receiver.function < signatures.size
        and receiver.pack >= signatures[receiver.function].packs.size
    }
}

// Each pack that the trial signatures add is a receiver's.
spec fn adds_only(
  signatures: [Signature],
  trial: Map<FunctionId, Signature>,
  receivers: [Receiver],
) -> Bool {
  every function, packed in trial {
    function < signatures.size
      and every pack in signatures[function].packs.size..packed.packs.size {
        has_pack(receivers, function, pack)
      }
  }
}

// If there's a receiver for each carrier, they have the same parameters.
spec fn is_all_or_fewer(receivers: [Receiver], carriers: [Carrier]) -> Bool {
  receivers.size < carriers.size
    or (receivers.size == carriers.size
      and every i in 0..carriers.size { receivers[i].parameters == carriers[i] })
}

// Adopting the candidate turns the signatures `before` into those `after`.
spec fn Candidate.turns(self, before: [Signature], after: [Signature]) -> Bool {
  after.size == before.size
    and every id in 0..after.size { after[id] == (@signatures.get(id) else before[id]) }
}

// Each bundle has its packs in the signatures, and no two have the same one.
spec fn are_chosen(chosen: [Candidate], signatures: [Signature], package: Package) -> Bool {
  (every winner in chosen { winner.bundle.is_in(signatures, package) })
    and every later in 0..chosen.size {
      every earlier in 0..later { not chosen[earlier].bundle.shares_pack(chosen[later].bundle) }
    }
}

proof fn stays_chosen(
  chosen: [Candidate],
  winner: Candidate,
  before: [Signature],
  after: [Signature],
  package: Package,
) {
  require are_chosen(chosen, before, package), signature.are_of(before, package)
  require winner.is_for(package, before), winner.turns(before, after)
  claim are_chosen(chosen + [winner], after, package) and signature.are_of(after, package)
}

// A winner leaves alone the signatures of the others in its round.
proof fn stays_for(
  waiting: Candidate,
  winner: Candidate,
  before: [Signature],
  after: [Signature],
  package: Package,
) {
  require waiting.is_for(package, before), not winner.bundle.overlaps(waiting.bundle)
  require winner.is_for(package, before), winner.turns(before, after)
  claim waiting.is_for(package, after)
}
