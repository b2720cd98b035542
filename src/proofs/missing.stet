// Shows that the running totals in `rank` stay equal to the tallies that its claims speak of.
part of missing

spec fn is_better(a: Rescue, b: Rescue) -> Bool {
  if a.alone != b.alone { return a.alone > b.alone }
  if a.with_another != b.with_another { return a.with_another > b.with_another }
  a.as_own_set > b.as_own_set
}

spec fn Tonight.are_candidates(self, sets: [NewSet], pairings: [Pairing]) -> Bool {
  every each in pairings {
    @are_enough(sets, each) and every set: NewSet { not @is_own(set, each.batch) or sets.has(set) }
  }
}

// Each set has an offer, with what it would be worth next on the list.
spec fn Tonight.are_current(
  self,
  offers: [Rescue],
  sets: [NewSet],
  list: [Rescue],
  pairings: [Pairing],
) -> Bool {
  offers.size == sets.size and every i in 0..sets.size {
    offers[i].set == sets[i] and @is_exact(offers[i], list, pairings)
  }
}

spec fn Tonight.is_waiting(self, each: Pairing, kind: SetKind) -> Bool {
  @is_in_reach(each) and if kind is :darks { each.darks.size == 0 } else { each.flats.size == 0 }
}

spec fn Tonight.is_record(
  self,
  served: Set<(Batch, SetKind)>,
  list: [Rescue],
  pairings: [Pairing],
) -> Bool {
  every each in pairings {
    every kind: SetKind {
      not @is_waiting(each, kind)
        or served.has((each.batch, kind)) == @is_served(list, each.batch, kind)
    }
  }
}

spec fn Tonight.newly_served(
  self,
  set: NewSet,
  pairings: [Pairing],
  served: Set<(Batch, SetKind)>,
) -> [Pairing] {
  pairings.filter(each => @would_help(set, each) and not served.has((each.batch, set.kind())))
}

spec fn Tonight.is_updated(
  self,
  before: Set<(Batch, SetKind)>,
  after: Set<(Batch, SetKind)>,
  set: NewSet,
  pairings: [Pairing],
) -> Bool {
  every each in pairings {
    every kind: SetKind {
      not @is_waiting(each, kind)
        or after.has((each.batch, kind))
          == (before.has((each.batch, kind))
            or (set.kind() == kind and @would_suit(set, each.batch)))
    }
  }
}

spec fn Tonight.is_deducted(self, before: Rescue, after: Rescue, taken: [Pairing]) -> Bool {
  after.set == before.set
    and after.alone == before.alone - @tally(:alone, before.set, [], taken)
    and after.with_another == before.with_another - @tally(:with_another, before.set, [], taken)
    and after.as_own_set == before.as_own_set - @tally(:as_own_set, before.set, [], taken)
    and after.batches == before.batches - @tally(:batches, before.set, [], taken)
}

spec fn Tonight.are_deducted(
  self,
  before: [Rescue],
  after: [Rescue],
  taken: [Pairing],
  kind: SetKind,
) -> Bool {
  after.size == before.size and every i in 0..before.size {
    if before[i].set.kind() == kind {
      @is_deducted(before[i], after[i], taken)
    } else {
      after[i] == before[i]
    }
  }
}

spec fn Tonight.served_time(self, list: [Rescue], pairings: [Pairing], kind: SetKind) -> Int {
  pairings.sum(each => if @is_served(list, each.batch, kind) { @at_stake(each, kind) } else { 0 })
}

spec fn is_in_order(a: Rescue, b: Rescue) -> Bool {
  a.alone > b.alone or (a.alone == b.alone and a.with_another >= b.with_another)
}

// What `rank` claims, of the list so far.
spec fn Tonight.is_ranked(self, list: [Rescue], pairings: [Pairing]) -> Bool {
  (every i in 0..list.size { @is_exact(list[i], list[..i], pairings) })
    and (every i in 0..list.size { @is_best(list[i], list[..i], pairings) })
    and every kind: SetKind { promised(list, kind) == @served_time(list, pairings, kind) }
}

proof fn tally_bounds(tonight: Tonight, set: NewSet, list: [Rescue], pairings: [Pairing]) {
  claim every measure: Measure { tonight.tally(measure, set, list, pairings) >= 0 }
  claim if tonight.tally(:batches, set, list, pairings) <= 0 {
    (every each in pairings {
      not tonight.would_help(set, each) or tonight.is_served(list, each.batch, set.kind())
    }) and every measure: Measure { tonight.tally(measure, set, list, pairings) == 0 }
  }
}

proof fn best_comes_next(
  tonight: Tonight,
  best: Rescue,
  offers: [Rescue],
  sets: [NewSet],
  list: [Rescue],
  pairings: [Pairing],
) {
  require tonight.are_candidates(sets, pairings), tonight.are_current(offers, sets, list, pairings)
  require tonight.is_ranked(list, pairings), offers.has(best)
  require every offer in offers { offer.batches <= 0 or not is_better(offer, best) }
  claim tonight.is_ranked(list + [best], pairings)
  claim every offer in offers { is_in_order(best, offer) }

  tally_bounds(tonight, best.set, list, pairings)
  prove every i in 0..sets.size {
    not is_better(offers[i], best) and not tonight.beats(sets[i], best, list, pairings)
  } by {
    tally_bounds(tonight, sets[i], list, pairings)
  }

  one_more_is_ranked(tonight, best, list, pairings)
}

proof fn one_more_is_ranked(tonight: Tonight, best: Rescue, list: [Rescue], pairings: [Pairing]) {
  require tonight.is_ranked(list, pairings)
  require tonight.is_exact(best, list, pairings), tonight.is_best(best, list, pairings)
  claim tonight.is_ranked(list + [best], pairings)

  served_time_grows(tonight, best, list, pairings, :darks)
  served_time_grows(tonight, best, list, pairings, :flats)  // Each kind has its own total.
}

proof fn served_by_one_more(
  tonight: Tonight,
  best: Rescue,
  list: [Rescue],
  batch: Batch,
  kind: SetKind,
) {
  claim tonight.is_served(list + [best], batch, kind)
    == (tonight.is_served(list, batch, kind)
      or (best.set.kind() == kind and tonight.would_suit(best.set, batch)))
}

proof fn served_time_grows(
  tonight: Tonight,
  best: Rescue,
  list: [Rescue],
  pairings: [Pairing],
  kind: SetKind,
) {
  claim tonight.served_time(list + [best], pairings, kind)
    == tonight.served_time(list, pairings, kind)
      + if best.set.kind() == kind {
        tonight.tally(:alone, best.set, list, pairings)
          + tonight.tally(:with_another, best.set, list, pairings)
      } else {
        0
      }

  if pairings.last() is some(last) {
    served_time_grows(tonight, best, list, pairings[..pairings.size - 1], kind)
  }
}

proof fn tally_shrinks(
  tonight: Tonight,
  measure: Measure,
  set: NewSet,
  best: Rescue,
  served: Set<(Batch, SetKind)>,
  list: [Rescue],
  pairings: [Pairing],
) {
  require tonight.is_record(served, list, pairings)
  claim tonight.tally(measure, set, list + [best], pairings)
    == tonight.tally(measure, set, list, pairings)
      - if set.kind() == best.set.kind() {
        tonight.tally(measure, set, [], tonight.newly_served(best.set, pairings, served))
      } else {
        0
      }

  if pairings.last() is some(last) {
    tally_shrinks(tonight, measure, set, best, served, list, pairings[..pairings.size - 1])
    served_by_one_more(tonight, best, list, last.batch, set.kind())
  }
}

proof fn offers_stay_current(
  tonight: Tonight,
  best: Rescue,
  before: [Rescue],
  after: [Rescue],
  sets: [NewSet],
  served: Set<(Batch, SetKind)>,
  taken: [Pairing],
  list: [Rescue],
  pairings: [Pairing],
) {
  require tonight.are_current(before, sets, list, pairings),
    tonight.is_record(served, list, pairings)
  require taken == tonight.newly_served(best.set, pairings, served)
  require tonight.are_deducted(before, after, taken, best.set.kind())
  claim tonight.are_current(after, sets, list + [best], pairings)
  claim every i in 0..after.size { is_in_order(before[i], after[i]) }

  prove every i in 0..sets.size {
    tonight.is_exact(after[i], list + [best], pairings) and is_in_order(before[i], after[i])
  } by {
    tally_shrinks(tonight, :alone, sets[i], best, served, list, pairings)
    tally_shrinks(tonight, :with_another, sets[i], best, served, list, pairings)
    tally_shrinks(tonight, :as_own_set, sets[i], best, served, list, pairings)
    tally_shrinks(tonight, :batches, sets[i], best, served, list, pairings)
    tally_bounds(tonight, sets[i], [], taken)
  }
}

proof fn nothing_is_left(
  tonight: Tonight,
  offers: [Rescue],
  sets: [NewSet],
  list: [Rescue],
  pairings: [Pairing],
) {
  require tonight.are_candidates(sets, pairings), tonight.are_current(offers, sets, list, pairings)
  require every offer in offers { offer.batches <= 0 }
  claim every set in sets { tonight.tally(:alone, set, list, pairings) == 0 }
  claim every each in pairings { tonight.are_enough(list.map(rescue => rescue.set), each) }
  claim every kind: SetKind {
    tonight.served_time(list, pairings, kind) == pairings.sum(each => tonight.at_stake(each, kind))
  }

  prove every i in 0..sets.size {
    tonight.tally(:alone, sets[i], list, pairings) == 0 and every each in pairings {
      not tonight.would_help(sets[i], each) or tonight.is_served(list, each.batch, sets[i].kind())
    }
  } by {
    tally_bounds(tonight, sets[i], list, pairings)
  }

  prove every each in pairings {
    every kind: SetKind {
      not tonight.is_waiting(each, kind) or tonight.is_served(list, each.batch, kind)
    }
  }
}
