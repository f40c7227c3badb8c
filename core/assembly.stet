// Builds the jets that a search found, and rejects the particles of those that are too soft.

part proofs/assembly

import ./jet {
  Draft, Jet, Node, appearances, are_among, are_hardest_first, has_one_root, jets_total, leaf_total,
  times_merged,
}
import ./momentum { Momentum, Part, part_of, pt_of, zero }
import ./outcome { Merge, Outcome, survives }
import ./rejection { Rejected, Threshold, rejections }

// Each entry is for a particle whose jet, by these numbers, adds up to less than `min_pt`.
pub spec fn are_in_soft_jets(
  rejected: [Rejected],
  indexes: [Size],
  momenta: [Momentum],
  numbers: [u32],
  min_pt: F64,
) -> Bool {
  numbers.size == indexes.size and every entry in rejected {
    entry.reason is :soft_jet and any at, index in indexes {
      index == entry.particle and jet_pt(momenta, numbers, numbers[at]) < min_pt
    }
  }
}

spec fn jet_pt(momenta: [Momentum], numbers: [u32], number: Int) -> F64 {
  pt_of(jet_total(momenta, numbers, number, :px), jet_total(momenta, numbers, number, :py))
}

spec fn jet_total(momenta: [Momentum], numbers: [u32], number: Int, part: Part) -> Int {
  last = numbers.size - 1
  if not (0 <= last < momenta.size) { return 0 }

  jet_total(momenta, numbers[..last], number, part)
    + if numbers[last] == number { part_of(momenta[last], part) } else { 0 }
}

pub inline fn assemble(
  indexes: [Size],
  momenta: [Momentum],
  outcome: Outcome,
  min_pt: Threshold,
) -> (List<Jet>, List<Rejected>) {
  require indexes.size == momenta.size
  proved require outcome.is_complete(momenta.size)
  claim every index: Int {
    appearances(result.0, index) + rejections(result.1, index)
      == indexes.count(each => each == index)
  }

  claim every jet in result.0 { are_among(jet.particles, jet.tree, indexes, momenta) }
  claim are_hardest_first(result.0) and every jet in result.0 { jet.momentum().pt() >= min_pt }
  claim if result.1.is_empty() {
    every part: Part {
      jets_total(result.0, part) == momenta.sum(each => part_of(each, part))
    }
  }

  claim min_pt > 0.0 or result.1.is_empty()
  claim are_in_soft_jets(result.1, indexes, momenta, outcome.jet_numbers(momenta.size), min_pt)

  numbers = outcome.jet_numbers(momenta.size)
  tallies = tallies_of(momenta, numbers, outcome.finishes.size)
  are_soft = tallies.map(tally => tally.total.pt() < min_pt)
  prove every number, tally in tallies {
    part_of(tally.total, :px) == jet_total(momenta, numbers, number, :px)
      and part_of(tally.total, :py) == jet_total(momenta, numbers, number, :py)
  }

  prove every number, tally in tallies {
    identical(tally.total.pt(), jet_pt(momenta, numbers, number))
  }

  var (assembly, rejected) = deal(indexes, momenta, numbers, tallies, are_soft)
  assembly.grow(outcome, numbers)
  spec grown = assembly.drafts
  prove have_totals(grown, momenta, numbers, are_soft)
  jets = finished(take assembly.drafts)
  prove every jet in jets { jet.momentum().pt() >= min_pt } by {
    is_hard_enough(jet, grown, momenta, numbers, are_soft, min_pt)
  }

  (jets, rejected)
}

// The sum of a jet's particles, and how many it has.
type Tally { total: Momentum = zero, size: Size = 0 }

fn tallies_of(momenta: [Momentum], numbers: [u32], jet_count: Size) -> List<Tally> {
  claim result.size == jet_count
  claim every number, tally in result {
    every part: Part {
      part_of(tally.total, part) == jet_total(momenta, numbers, number, part)
    }
  }

  var tallies = List.filled(jet_count, Tally {})
  for at, number in numbers {
    edit tally = tallies[number]
    tally.total = tally.total.plus(momenta[at])
    tally.size += 1
  }

  tallies
}

// A draft for each jet, which is empty if the jet is too soft to keep, and each cluster's latest
// node in its draft.
type Assembly { drafts: List<Draft>, nodes: List<Size> }

// Puts each particle in its jet's draft, or rejects it.
inline fn deal(
  indexes: [Size],
  momenta: [Momentum],
  numbers: [u32],
  tallies: [Tally],
  are_soft: [Bool],
) -> (Assembly, List<Rejected>) {
  require indexes.size == momenta.size, numbers.size == momenta.size, are_soft.size == tallies.size
  claim result.0.drafts.size == tallies.size and result.0.follows([], numbers)
  claim every index: Int {
    draft_appearances(result.0.drafts, index) + rejections(result.1, index)
      == indexes.count(each => each == index)
  }

  claim every draft in result.0.drafts { are_among(draft.particles, draft.tree, indexes, momenta) }
  claim if result.1.is_empty() {
    every part: Part {
      drafts_total(result.0.drafts, part) == momenta.sum(each => part_of(each, part))
    }
  }

  claim have_totals(result.0.drafts, momenta, numbers, are_soft)
  claim every entry in result.1 {
    entry.reason is :soft_jet and any at, index in indexes {
      index == entry.particle and are_soft.get(numbers[at]) == true
    }
  }

  var drafts = List.filled_by(
    tallies.size,
    at => Draft.with_room(if are_soft[at] { 0 } else { tallies[at].size }),
  )
  var nodes: List<Size> = List.filled(indexes.size, 0), rejected = List<Rejected>()
  var soft_count = 0
  for at, tally in tallies { soft_count += tally.size * Int(are_soft[at]) }
  rejected.reserve_exact(soft_count)
  for at, particle in indexes {
    invariant if rejected.is_empty() {
      every part: Part {
        drafts_total(drafts, part) == momenta[..at].sum(each => part_of(each, part))
      }
    }

    invariant have_totals(drafts, momenta, numbers[..at], are_soft)
    invariant every draft in drafts { are_among(draft.particles, draft.tree, indexes, momenta) }
    invariant every draft in drafts { draft.tree.size == draft.particles.size }
    invariant every name in 0..at {
      numbers[name] < drafts.size
        and (are_soft[numbers[name]] or nodes[name] < drafts[numbers[name]].tree.size)
    }

    invariant every number, draft in drafts {
      if are_soft[number] { draft.tree.is_empty() }
    }

    invariant every name in 0..at {
      every other in 0..name {
        if numbers[name] == numbers[other] and not are_soft[numbers[name]] {
          nodes[other] != nodes[name]
        }
      }
    }

    invariant every number, draft in drafts {
      every node in 0..draft.tree.size {
        any name in 0..at { numbers[name] == number and nodes[name] == node }
      }
    }

    invariant every index: Int {
      draft_appearances(drafts, index) + rejections(rejected, index)
        == indexes[..at].count(each => each == index)
    }

    number = numbers[at]
    if are_soft[number] {
      rejected.push(Rejected { particle, reason: :soft_jet })
    } else {
      nodes[at] = drafts[number].add_particle(particle, momenta[at])
    }
  }

  prove every draft in drafts {
    every at in 0..draft.tree.size { times_merged(draft.tree, at) == 0 }
  } by {
    jet.new_node_is_unmerged(draft.particles, draft.tree, at)
  }

  (Assembly { drafts, nodes }, rejected)
}

fn Assembly.grow(edit self, outcome: Outcome, numbers: [u32]) {
  proved require outcome.is_complete(numbers.size), outcome.is_numbered_by(numbers)
  proved require @follows([], numbers), @drafts.size == outcome.finishes.size
  claim every draft in @drafts { draft.tree.is_empty() or has_one_root(draft.tree) }
  claim have_same_leaves(@drafts, old @drafts)

  for at, merge in outcome.merges {
    invariant @follows(outcome.merges[..at], numbers)

    edit draft = @drafts[numbers[merge.kept]]
    if not draft.tree.is_empty() {
      @nodes[merge.kept] = draft.add_merge(@nodes[merge.kept], @nodes[merge.absorbed])
    }
  }

  prove every name in 0..numbers.size {
    if survives(outcome.merges, name) {
      outcome.finishes.get(numbers[name]) is some(own) and own == name
    }
  }

  prove every draft in @drafts { times_merged(draft.tree, draft.tree.size - 1) == 0 }
}

// The jets that were kept, with the hardest first.
fn finished(take drafts: List<Draft>) -> List<Jet> {
  proved require every draft in drafts { draft.tree.is_empty() or has_one_root(draft.tree) }
  claim every index: Int {
    appearances(result, index) == draft_appearances(old drafts, index)
  }

  claim every jet in result {
    any draft in old drafts { jet.particles == draft.particles and jet.tree == draft.tree }
  }

  claim every part: Part { jets_total(result, part) == drafts_total(old drafts, part) }
  claim are_hardest_first(result)

  var jets = List<Jet>()
  jets.reserve_exact(drafts.count(draft => not draft.tree.is_empty()))
  for draft in take drafts {
    if not draft.tree.is_empty() { jets.push(draft.finish()) }
  }

  sort_by_pt(edit jets)
  jets
}

// The order is quick to prove here, and only just within an importer's search inside `finished`.
fn sort_by_pt(edit jets: List<Jet>) {
  claim is_permutation(jets, old jets)
  claim are_hardest_first(jets)

  // The sort is stable, so this puts the one that finished last first among equally hard jets. No
  // order is promised for those, but without this it would change.
  jets.reverse()

  // A pt's bits sort as it does, and more quickly.
  jets.sort_by_int(jet => -Int(jet.momentum().pt().bits()))
}
