// Finds the sets that could be shot now, and ranks them by the hours that they'd rescue.
import ./equipment { Change, Setup }
import ./facts { Exposure, Temperature }
import ./frames { Dark, Filter, Flat, Light }
import ./matching { DarkRun, Session, Tolerances }
import ./pairing { Batch, Microseconds, Pairing }
import ./stamps { Stamp }

pub type NewSet = darks(Exposure, Temperature) | flats(Filter)

pub data Rescue {
  set: NewSet,
  alone: Microseconds,         // what this set would make usable by itself
  with_another: Microseconds,  // what it would add along with a new set of the other kind
}

// The conditions that a new set would be shot in.
pub data Tonight { now: Stamp, setup: Setup?, tolerances: Tolerances }

pub fn Tonight.of(now: Stamp, changes: [Change], tolerances: Tolerances) -> Tonight {
  Tonight { now, setup: equipment.setup_during(changes, now.shooting_span()), tolerances }
}

fn Tonight.would_suit(self, set: NewSet, batch: Batch) -> Bool {
  match set {
    :darks(exposure, temperature) => @tolerances.allow_run(
      DarkRun { exposure, night: @now.night() },
      batch.dark_need(),
    ) and @tolerances.allow_temperature(temperature, batch.temperature)
    :flats(filter) =>
      @tolerances.allow_flats(Session { filter, setup: @setup, night: @now.night() }, batch.session)
  }
}

// A new set is promised to a light just when frames shot now would meet the pairing's own rules.
pub proof fn promised_sets_suit(
  now: Stamp,
  changes: [Change],
  tolerances: Tolerances,
  light: Light,
) {
  claim every dark: Dark {
    if dark.night == now.night() {
      Tonight.of(now, changes, tolerances)
          .would_suit(:darks(dark.exposure, dark.temperature), Batch.of(light, changes))
        == matching.dark_suits(dark, pairing.need_of(light), tolerances)
    }
  }

  claim every flat: Flat {
    if flat.taken == now {
      Tonight.of(now, changes, tolerances).would_suit(:flats(flat.filter), Batch.of(light, changes))
        == pairing.flat_suits(flat, light, changes, tolerances)
    }
  }

  // Sharing tonight's setup is the same as having no change between the light and now.
  equipment.same_setup(changes, now.shooting_span(), light.taken.shooting_span())
}

pub fn Tonight.can_have_darks(self, lights: Pairing) -> Bool {
  batch = lights.batch
  not lights.darks.is_empty() or @would_suit(:darks(batch.exposure, batch.temperature), batch)
}

pub fn Tonight.can_have_flats(self, lights: Pairing) -> Bool {
  not lights.flats.is_empty() or @would_suit(:flats(lights.batch.session.filter), lights.batch)
}

// The lights aren't usable yet, and all that they lack can still be shot.
fn Tonight.can_rescue(self, lights: Pairing) -> Bool {
  not lights.is_usable() and @can_have_darks(lights) and @can_have_flats(lights)
}

fn Tonight.would_help(self, set: NewSet, lights: Pairing) -> Bool {
  is_lacking = if set is :darks(_, _) { lights.darks.is_empty() } else { lights.flats.is_empty() }
  is_lacking and @would_suit(set, lights.batch) and @can_rescue(lights)
}

// The exposure of the lights that aren't usable now, and would be with `set`.
spec fn Tonight.gain(self, set: NewSet, pairings: [Pairing]) -> Int {
  pairings.sum(each => {
    has_darks = each.darks.size > 0 or (set is :darks(_, _) and @would_suit(set, each.batch))
    has_flats = each.flats.size > 0 or (set is :flats(_) and @would_suit(set, each.batch))
    if has_darks and has_flats and not each.is_usable() {
      pairing.exposure_of(each.lights)
    } else {
      0
    }
  })
}

// The exposure of the lights that lack both kinds, would get one from `set`, and can get the other.
spec fn Tonight.joint_gain(self, set: NewSet, pairings: [Pairing]) -> Int {
  pairings.sum(each => {
    if each.darks.size == 0
        and each.flats.size == 0
        and @would_suit(set, each.batch)
        and @is_in_reach(each) {
      pairing.exposure_of(each.lights)
    } else {
      0
    }
  })
}

// What the lights lack could be made up tonight, by sets with their own settings.
spec fn Tonight.is_in_reach(self, each: Pairing) -> Bool {
  batch = each.batch
  (each.darks.size > 0 or @would_suit(:darks(batch.exposure, batch.temperature), batch))
    and (each.flats.size > 0 or @would_suit(:flats(batch.session.filter), batch))
}

// If the lights can be rescued, these sets have all that they lack.
spec fn Tonight.are_enough(self, sets: [NewSet], each: Pairing) -> Bool {
  not @is_in_reach(each)
    or ((each.darks.size > 0 or @offers(sets, each.batch, is_darks: true))
      and (each.flats.size > 0 or @offers(sets, each.batch, is_darks: false)))
}

spec fn Tonight.offers(self, sets: [NewSet], batch: Batch, is_darks: Bool) -> Bool {
  any set in sets {
    (set is :darks(_, _)) == is_darks and @would_suit(set, batch)
  }
}

spec fn Tonight.is_own(self, set: NewSet, batch: Batch) -> Bool {
  set == :flats(batch.session.filter)
    or set == :darks(batch.exposure, @cooler_setting(batch.temperature))
}

fn Tonight.rescue(self, set: NewSet, pairings: [Pairing]) -> Rescue {
  claim result.set == set and result.alone == @gain(set, pairings)
  claim result.with_another == @joint_gain(set, pairings)
  claim result.alone >= 0
  claim result.alone == 0 or any each in pairings { @would_help(set, each) }

  var alone = 0, with_another = 0
  for lights in pairings {
    if not @would_help(set, lights) { continue }
    if lights.darks.is_empty() and lights.flats.is_empty() {
      with_another += lights.time()
    } else {
      alone += lights.time()
    }
  }

  Rescue { set, alone, with_another }
}

// Ranks the sets, and leaves out each whose lights are all served by those above it.
pub fn Tonight.rank(self, pairings: [Pairing]) -> List<Rescue> {
  claim every rescue in result { rescue.alone == @gain(rescue.set, pairings) }
  claim every rescue in result { rescue.with_another == @joint_gain(rescue.set, pairings) }
  claim every i in 1..result.size { result[i - 1].alone >= result[i].alone }

  // An owner with no darks or flats yet has only ties.
  claim every i in 1..result.size {
    result[i - 1].alone > result[i].alone or result[i - 1].with_another >= result[i].with_another
  }

  // Every light that can be rescued finds all that it lacks on the list.
  claim every each in pairings { @are_enough(result.map(rescue => rescue.set), each) }

  // No set at any light's own settings would rescue more than the first.
  claim every each in pairings {
    every set: NewSet {
      if @is_own(set, each.batch) { @gain(set, pairings) <= (result.first()?.alone else 0) }
    }
  }

  sets = @candidates(pairings)
  ranked = sets
    .map(set => @rescue(set, pairings))
    .sorted_by(rescue => (-rescue.alone, -rescue.with_another))
  prove every set in sets {
    any rescue in ranked { rescue.set == set }
  }

  prove every rescue in ranked { rescue.alone <= ranked[0].alone }
  prove every rescue in ranked {
    rescue.alone >= 0
      and (rescue.alone == 0 or any each in pairings { @would_help(rescue.set, each) })
  }

  var served = Set<(Int, Bool)>(), list = List<Rescue>()
  for done, rescue in ranked {
    invariant every at, each in pairings {
      every is_darks: Bool {
        not served.has((at, is_darks))
          or @offers(list.map(listed => listed.set), each.batch, is_darks)
      }
    }

    invariant every seen in ranked[..done] {
      every at, each in pairings {
        not @would_help(seen.set, each) or served.has((at, seen.set is :darks(_, _)))
      }
    }

    invariant if list.is_empty() { served.is_empty() }
    invariant done == 0 or ranked[0].alone <= (list.first()?.alone else 0)

    if @serve(rescue.set, pairings, edit served) { list.push(rescue) }
  }

  prove every each in pairings {
    every set in sets {
      not @would_help(set, each)
        or @offers(list.map(listed => listed.set), each.batch, set is :darks(_, _))
    }
  }

  list
}

// Records which pairings get darks (true) or flats (false) from the set. Returns whether any is
// new.
fn Tonight.serve(self, set: NewSet, pairings: [Pairing], edit served: Set<(Int, Bool)>) -> Bool {
  claim every at, each in pairings {
    every is_darks: Bool {
      served.has((at, is_darks))
        == ((old served).has((at, is_darks))
          or (is_darks == (set is :darks(_, _)) and @would_help(set, each)))
    }
  }

  claim result or served == old served

  before = served.size
  for at, lights in pairings {
    invariant every i, each in pairings {
      every is_darks: Bool {
        served.has((i, is_darks))
          == ((old served).has((i, is_darks))
            or (i < at and is_darks == (set is :darks(_, _)) and @would_help(set, each)))
      }
    }

    if @would_help(set, lights) { _ = served.add((at, set is :darks(_, _))) }
  }

  served.size > before
}

// The set that each light would ask for. The most wanted comes first, and so wins a tie in `rank`.
fn Tonight.candidates(self, pairings: [Pairing]) -> List<NewSet> {
  claim every each in pairings { @are_enough(result, each) }
  claim every each in pairings {
    every set: NewSet { not @is_own(set, each.batch) or result.has(set) }
  }

  var wanted = Map<NewSet, Microseconds>()
  for at, lights in pairings {
    invariant every each in pairings[..at] { @are_enough(wanted.keys(), each) }
    invariant every each in pairings[..at] {
      every set: NewSet { not @is_own(set, each.batch) or wanted.has(set) }
    }

    // A set that this light has no use for may still be the best one for others.
    time = if @can_rescue(lights) { lights.time() } else { 0 }
    batch = lights.batch
    darks: NewSet = :darks(batch.exposure, @cooler_setting(batch.temperature))
    flats: NewSet = :flats(batch.session.filter)
    wanted.get_or_insert(darks, 0) += if lights.darks.is_empty() { time } else { 0 }
    wanted.get_or_insert(flats, 0) += if lights.flats.is_empty() { time } else { 0 }
  }

  wanted.keys().sorted_by(set => -wanted[set])
}

// The nearest whole degree, unless the tolerance is too tight for that.
fn Tonight.cooler_setting(self, measured: Temperature) -> Temperature {
  claim @tolerances.allow_temperature(result, measured)

  whole = Temperature.of(measured.round(0, :half_even) else panic("it's small"))
    else panic("the range ends on whole degrees")
  if @tolerances.allow_temperature(whole, measured) { whole } else { measured }
}
