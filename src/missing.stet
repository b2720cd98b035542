// Finds the sets that could be shot now, and ranks them by the hours that they'd rescue.
part proofs/missing

import ./capture { Settings }
import ./equipment { Change, Setup }
import ./facts { Exposure, Temperature }
import ./frames { Dark, Filter, Flat, Light }
import ./matching { DarkRun, Session, Tolerances }
import ./pairing { Batch, Microseconds, Pairing }
import ./stamps { Stamp }

pub type NewSet = darks(Exposure, Temperature, Settings) | flats(Filter, Settings)

type SetKind = darks | flats

fn NewSet.kind(self) -> SetKind {
  if self is :darks(_, _, _) { :darks } else { :flats }
}

// The claims use this, so that a slip in `kind` can't change them.
spec fn kind_of(set: NewSet) -> SetKind {
  match set {
    :darks(_, _, _) => :darks
    :flats(_, _) => :flats
  }
}

// What a set is worth. It counts only lights that no set of its kind above it on the list serves.
pub data Rescue {
  set: NewSet,
  alone: Microseconds,         // what this set would make usable by itself
  with_another: Microseconds,  // what it would add along with a new set of the other kind
  as_own_set: Microseconds,    // how much of those two is of lights whose own set this is
  batches: Int,                // how many it serves, since lights of 0s add no time
}

fn Rescue.subtract(edit self, taken: Rescue) {
  @alone -= taken.alone
  @with_another -= taken.with_another
  @as_own_set -= taken.as_own_set
  @batches -= taken.batches
}

// The conditions that a new set would be shot in.
pub data Tonight { now: Stamp, setup: Setup?, tolerances: Tolerances }

pub fn Tonight.of(now: Stamp, changes: [Change], tolerances: Tolerances) -> Tonight {
  Tonight { now, setup: equipment.setup_during(changes, now.shooting_span()), tolerances }
}

// A set that leaves out one of the lights' settings might be shot with the wrong one, so it isn't
// promised to them.
inline fn Tonight.would_suit(self, set: NewSet, batch: Batch) -> Bool {
  night = @now.night()
  match set {
    :darks(exposure, temperature, settings) => {
      @tolerances.allow_temperature(temperature, batch.temperature)
        and @tolerances.allow_run(DarkRun { exposure, date: night, settings }, batch.dark_need())
        and settings.cover(batch.settings)
    }
    :flats(filter, settings) => {
      @tolerances.allow_flats(Session { filter, setup: @setup, night, settings }, batch.session)
        and settings.cover(batch.session.settings)
    }
  }
}

// A new set is promised to a light just when frames shot now would meet the pairing's own rules,
// and would state each of the light's settings that matters.
pub proof fn promised_sets_suit(
  now: Stamp,
  changes: [Change],
  tolerances: Tolerances,
  light: Light,
) {
  claim every dark: Dark {
    if dark.night() == now.night() {
      Tonight.of(now, changes, tolerances).would_suit(
        :darks(dark.exposure, dark.temperature, dark.settings),
        Batch.of(light, changes),
      )
        == (matching.dark_suits(dark, pairing.need_of(light), tolerances)
          and capture.covers_for_darks(dark.settings, light.settings))
    }
  }

  claim every flat: Flat {
    if flat.taken == now {
      Tonight.of(now, changes, tolerances)
          .would_suit(:flats(flat.filter, flat.settings), Batch.of(light, changes))
        == (pairing.flat_suits(flat, light, changes, tolerances)
          and capture.covers_for_flats(flat.settings, light.settings))
    }
  }

  // Sharing tonight's setup is the same as having no change between the light and now.
  equipment.same_setup(changes, now.shooting_span(), light.taken.shooting_span())
}

pub fn Tonight.can_have_darks(self, lights: Pairing) -> Bool {
  batch = lights.batch
  not lights.darks.is_empty()
    or @would_suit(:darks(batch.exposure, batch.temperature, batch.settings), batch)
}

pub fn Tonight.can_have_flats(self, lights: Pairing) -> Bool {
  not lights.flats.is_empty() or @would_suit(own_flats(lights.batch), lights.batch)
}

// The lights aren't usable yet, and all that they lack can still be shot.
fn Tonight.can_rescue(self, lights: Pairing) -> Bool {
  not lights.is_usable() and @can_have_darks(lights) and @can_have_flats(lights)
}

// This runs for every set and every batch.
inline fn Tonight.would_help(self, set: NewSet, lights: Pairing) -> Bool {
  is_lacking = if set.kind() is :darks { lights.darks.is_empty() } else { lights.flats.is_empty() }
  is_lacking and @would_suit(set, lights.batch) and @can_rescue(lights)
}

// The exposure of these lights, if they aren't usable now and would be with `set`.
spec fn Tonight.rescued_alone(self, set: NewSet, each: Pairing) -> Int {
  has_darks = each.darks.size > 0 or (set is :darks(_, _, _) and @would_suit(set, each.batch))
  has_flats = each.flats.size > 0 or (set is :flats(_, _) and @would_suit(set, each.batch))
  if has_darks and has_flats and not each.is_usable() {
    pairing.exposure_of(each.lights)
  } else {
    0
  }
}

// Their exposure, if they lack both kinds, would get one from `set`, and can get the other.
spec fn Tonight.rescued_with_another(self, set: NewSet, each: Pairing) -> Int {
  if each.darks.size == 0
      and each.flats.size == 0
      and @would_suit(set, each.batch)
      and @is_in_reach(each) {
    pairing.exposure_of(each.lights)
  } else {
    0
  }
}

type Measure = alone | with_another | as_own_set | batches

spec fn Tonight.share(self, measure: Measure, set: NewSet, each: Pairing) -> Int {
  match measure {
    :alone => @rescued_alone(set, each)
    :with_another => @rescued_with_another(set, each)
    :as_own_set => if @is_own(set, each.batch) {
      @rescued_alone(set, each) + @rescued_with_another(set, each)
    } else {
      0
    }
    :batches => if @would_help(set, each) { 1 } else { 0 }
  }
}

spec fn Tonight.is_served(self, list: [Rescue], batch: Batch, kind: SetKind) -> Bool {
  any rescue in list {
    kind_of(rescue.set) == kind and @would_suit(rescue.set, batch)
  }
}

// Adds up the lights that no set of this one's kind in `above` serves.
spec fn Tonight.tally(
  self,
  measure: Measure,
  set: NewSet,
  above: [Rescue],
  pairings: [Pairing],
) -> Int {
  pairings.sum(each => {
    if @is_served(above, each.batch, kind_of(set)) { 0 } else { @share(measure, set, each) }
  })
}

spec fn Tonight.is_exact(self, rescue: Rescue, above: [Rescue], pairings: [Pairing]) -> Bool {
  rescue.alone == @tally(:alone, rescue.set, above, pairings)
    and rescue.with_another == @tally(:with_another, rescue.set, above, pairings)
    and rescue.as_own_set == @tally(:as_own_set, rescue.set, above, pairings)
    and rescue.batches == @tally(:batches, rescue.set, above, pairings)
}

spec fn Tonight.beats(
  self,
  set: NewSet,
  rescue: Rescue,
  above: [Rescue],
  pairings: [Pairing],
) -> Bool {
  alone = @tally(:alone, set, above, pairings)
  with_another = @tally(:with_another, set, above, pairings)
  if alone != rescue.alone { return alone > rescue.alone }
  if with_another != rescue.with_another { return with_another > rescue.with_another }
  @tally(:as_own_set, set, above, pairings) > rescue.as_own_set
}

spec fn Tonight.is_best(self, rescue: Rescue, above: [Rescue], pairings: [Pairing]) -> Bool {
  every each in pairings {
    every set: NewSet {
      not (@is_own(set, each.batch) and @beats(set, rescue, above, pairings))
    }
  }
}

// The time in both columns of the list's sets of one kind.
spec fn promised(list: [Rescue], kind: SetKind) -> Int {
  list.sum(rescue => {
    if kind_of(rescue.set) == kind { rescue.alone + rescue.with_another } else { 0 }
  })
}

// The exposure of these lights, if they lack that kind and can be rescued.
spec fn Tonight.at_stake(self, each: Pairing, kind: SetKind) -> Int {
  is_lacking = if kind is :darks { each.darks.size == 0 } else { each.flats.size == 0 }
  if is_lacking and @is_in_reach(each) { pairing.exposure_of(each.lights) } else { 0 }
}

// What the lights lack could be made up tonight, by sets with just their values.
spec fn Tonight.is_in_reach(self, each: Pairing) -> Bool {
  batch = each.batch
  (each.darks.size > 0
      or @would_suit(:darks(batch.exposure, batch.temperature, batch.settings), batch))
    and (each.flats.size > 0
      or @would_suit(:flats(batch.session.filter, batch.session.settings), batch))
}

// If the lights can be rescued, these sets have all that they lack.
spec fn Tonight.are_enough(self, sets: [NewSet], each: Pairing) -> Bool {
  not @is_in_reach(each)
    or ((each.darks.size > 0 or @offers(sets, each.batch, :darks))
      and (each.flats.size > 0 or @offers(sets, each.batch, :flats)))
}

spec fn Tonight.offers(self, sets: [NewSet], batch: Batch, kind: SetKind) -> Bool {
  any set in sets { kind_of(set) == kind and @would_suit(set, batch) }
}

// A light's own sets are the two that are made to its values.
spec fn Tonight.is_own(self, set: NewSet, batch: Batch) -> Bool {
  set == :flats(batch.session.filter, batch.session.settings)
    or set == :darks(batch.exposure, @cooler_setting(batch.temperature), batch.settings)
}

fn Tonight.rescue(self, set: NewSet, pairings: [Pairing]) -> Rescue {
  claim result.set == set and @is_exact(result, [], pairings)

  var alone = 0, with_another = 0, as_own_set = 0, batches = 0
  for lights in pairings {
    if not @would_help(set, lights) { continue }
    time = lights.time()
    if lights.darks.is_empty() and lights.flats.is_empty() {
      with_another += time
    } else {
      alone += time
    }

    own = if set.kind() is :darks { @own_darks(lights.batch) } else { own_flats(lights.batch) }
    if set == own { as_own_set += time }
    batches += 1
  }

  Rescue { set, alone, with_another, as_own_set, batches }
}

// Builds the list from the top. Each set is the best for the lights that those above it leave.
pub fn Tonight.rank(self, pairings: [Pairing]) -> List<Rescue> {
  claim every i in 0..result.size { @is_exact(result[i], result[..i], pairings) }

  // No light's own set would do better in that place, or gain anything at the end.
  claim every i in 0..result.size { @is_best(result[i], result[..i], pairings) }
  claim every each in pairings {
    every set: NewSet {
      not @is_own(set, each.batch) or @tally(:alone, set, result, pairings) == 0
    }
  }

  claim every i in 1..result.size { result[i - 1].alone >= result[i].alone }

  // An owner with no darks or flats yet has only ties.
  claim every i in 1..result.size {
    result[i - 1].alone > result[i].alone or result[i - 1].with_another >= result[i].with_another
  }

  // Every light that can be rescued finds all that it lacks on the list.
  claim every each in pairings { @are_enough(result.map(rescue => rescue.set), each) }

  // The sets of one kind promise every hour that's waiting for that kind, and none twice.
  claim every kind: SetKind {
    promised(result, kind) == pairings.sum(each => @at_stake(each, kind))
  }

  sets = @candidates(pairings)
  var offers = sets.map(set => @rescue(set, pairings))
  var list = List<Rescue>(), served = Set<(Batch, SetKind)>()
  loop {
    // Each offer holds what its set would be worth next on the list.
    invariant @are_current(offers, sets, list, pairings)

    // `served` has just the batches that the list so far suits.
    invariant @is_record(served, list, pairings)

    // The list so far is right, and no offer would go above its last set.
    invariant @is_ranked(list, pairings)
    invariant list.is_empty() or every offer in offers { is_in_order(list[list.size - 1], offer) }

    best = best_offer(offers) else break
    proof best_comes_next(self, best, offers, sets, list, pairings)
    spec earlier = offers
    spec recorded = served

    taken = @serve(best.set, pairings, edit served)
    @deduct(taken, best.set.kind(), edit offers)
    proof offers_stay_current(self, best, earlier, offers, sets, recorded, taken, list, pairings)
    list.push(best)
  }

  proof nothing_is_left(self, offers, sets, list, pairings)
  list
}

// The first of the best offers, or none if no offer serves a light.
fn best_offer(offers: [Rescue]) -> Rescue? {
  claim if result is some(best) {
    offers.has(best)
      and best.batches > 0
      and every offer in offers { offer.batches <= 0 or not is_better(offer, best) }
  } else {
    every offer in offers { offer.batches <= 0 }
  }

  best = try offers.max_by(offer => {
    (offer.batches > 0, offer.alone, offer.with_another, offer.as_own_set)
  })

  if best.batches > 0 { best } else { none }
}

// Records which batches get their darks or their flats from the set, and returns the new ones.
fn Tonight.serve(
  self,
  set: NewSet,
  pairings: [Pairing],
  edit served: Set<(Batch, SetKind)>,
) -> List<Pairing> {
  claim result == @newly_served(set, pairings, old served)
  claim @is_updated(old served, served, set, pairings)

  taken = pairings.filter(lights => {
    @would_help(set, lights) and not served.has((lights.batch, set.kind()))
  })

  for at, lights in taken {
    invariant every key: (Batch, SetKind) {
      served.has(key)
        == ((old served).has(key) or any each in taken[..at] { key == (each.batch, set.kind()) })
    }

    _ = served.add((lights.batch, set.kind()))
  }

  taken
}

// Subtracting the lights that a set has taken is much quicker than adding up the rest again.
fn Tonight.deduct(self, taken: [Pairing], kind: SetKind, edit offers: List<Rescue>) {
  claim @are_deducted(old offers, offers, taken, kind)

  for edit offer in offers {
    if offer.set.kind() == kind { offer.subtract(@rescue(offer.set, taken)) }
  }
}

// The set that each light would ask for. The most wanted comes first, and so wins a tie in `rank`.
fn Tonight.candidates(self, pairings: [Pairing]) -> List<NewSet> {
  claim every each in pairings { @are_enough(result, each) }
  claim every each in pairings {
    every set: NewSet { not @is_own(set, each.batch) or result.has(set) }
  }

  var wanted = Map<NewSet, Microseconds>()
  for at, lights in pairings {
    invariant every each in pairings[..at] { @are_enough(wanted.keys(), each) }
    invariant every each in pairings[..at] {
      every set: NewSet { not @is_own(set, each.batch) or wanted.has(set) }
    }

    // A set that this light has no use for may still be the best one for others.
    time = if @can_rescue(lights) { lights.time() } else { 0 }
    batch = lights.batch
    darks = @own_darks(batch)
    flats = own_flats(batch)
    wanted.get_or_insert(darks, 0) += if lights.darks.is_empty() { time } else { 0 }
    wanted.get_or_insert(flats, 0) += if lights.flats.is_empty() { time } else { 0 }
  }

  wanted.keys().sorted_by(set => -wanted[set])
}

fn Tonight.own_darks(self, batch: Batch) -> NewSet {
  :darks(batch.exposure, @cooler_setting(batch.temperature), batch.settings)
}

fn own_flats(batch: Batch) -> NewSet { :flats(batch.session.filter, batch.session.settings) }

// The nearest whole degree, unless the tolerance is too tight for that.
fn Tonight.cooler_setting(self, measured: Temperature) -> Temperature {
  claim @tolerances.allow_temperature(result, measured)

  whole = Temperature.of(measured.round(0, :half_even) else panic("it's small"))
    else panic("the range ends on whole degrees")
  if @tolerances.allow_temperature(whole, measured) { whole } else { measured }
}
