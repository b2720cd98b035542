// Finds the sets that could be shot now, and ranks them by the hours that they'd rescue.
import ./equipment { Change, Setup }
import ./facts { Exposure, Temperature }
import ./frames { Filter }
import ./matching { DarkRun, Session, Tolerances }
import ./pairing { Batch, Microseconds, Pairing }
import ./stamps { Stamp }

pub type NewSet = darks(Exposure, Temperature) | flats(Filter)

pub data Rescue {
  set: NewSet,
  alone: Microseconds,         // what this set would make usable by itself
  with_another: Microseconds,  // what it would add along with a new set of the other kind
}

// The conditions that a new set would be shot in.
pub data Tonight { now: Stamp, setup: Setup?, tolerances: Tolerances }

pub fn Tonight.of(now: Stamp, changes: [Change], tolerances: Tolerances) -> Tonight {
  Tonight { now, setup: equipment.setup_during(changes, now.shooting_span()), tolerances }
}

fn Tonight.would_suit(self, set: NewSet, batch: Batch) -> Bool {
  match set {
    :darks(exposure, temperature) => @tolerances.allow_run(
      DarkRun { exposure, night: @now.night() },
      batch.dark_need(),
    ) and @tolerances.allow_temperature(temperature, batch.temperature)
    :flats(filter) =>
      @tolerances.allow_flats(Session { filter, setup: @setup, night: @now.night() }, batch.session)
  }
}

pub fn Tonight.can_have_darks(self, lights: Pairing) -> Bool {
  batch = lights.batch
  not lights.darks.is_empty() or @would_suit(:darks(batch.exposure, batch.temperature), batch)
}

pub fn Tonight.can_have_flats(self, lights: Pairing) -> Bool {
  not lights.flats.is_empty() or @would_suit(:flats(lights.batch.session.filter), lights.batch)
}

// The lights aren't usable yet, and all that they lack can still be shot.
fn Tonight.can_rescue(self, lights: Pairing) -> Bool {
  not lights.is_usable() and @can_have_darks(lights) and @can_have_flats(lights)
}

fn Tonight.would_help(self, set: NewSet, lights: Pairing) -> Bool {
  is_lacking = if set is :darks(_, _) { lights.darks.is_empty() } else { lights.flats.is_empty() }
  is_lacking and @would_suit(set, lights.batch) and @can_rescue(lights)
}

// The exposure of the lights that aren't usable now, and would be with `set`.
spec fn Tonight.gain(self, set: NewSet, pairings: [Pairing]) -> Int {
  pairings.sum(each => {
    has_darks = each.darks.size > 0 or (set is :darks(_, _) and @would_suit(set, each.batch))
    has_flats = each.flats.size > 0 or (set is :flats(_) and @would_suit(set, each.batch))
    if has_darks and has_flats and not each.is_usable() {
      pairing.exposure_of(each.lights)
    } else {
      0
    }
  })
}

fn Tonight.rescue(self, set: NewSet, pairings: [Pairing]) -> Rescue {
  claim result.set == set and result.alone == @gain(set, pairings)

  var alone = 0, with_another = 0
  for lights in pairings {
    if not @would_help(set, lights) { continue }
    if lights.darks.is_empty() and lights.flats.is_empty() {
      with_another += lights.time()
    } else {
      alone += lights.time()
    }
  }

  Rescue { set, alone, with_another }
}

// Ranks the sets, and leaves out each whose lights are all served by those above it.
pub fn Tonight.rank(self, pairings: [Pairing]) -> List<Rescue> {
  claim every rescue in result { rescue.alone == @gain(rescue.set, pairings) }
  claim every i in 1..result.size { result[i - 1].alone >= result[i].alone }

  ranked = @candidates(pairings)
    .map(set => @rescue(set, pairings))
    .sorted_by(rescue => (-rescue.alone, -rescue.with_another))

  var served = Set<(Int, Bool)>(), list = List<Rescue>()
  for rescue in ranked {
    if @serve(rescue.set, pairings, edit served) { list.push(rescue) }
  }

  list
}

// Records which pairings get darks (true) or flats (false) from the set. Returns whether any is
// new.
fn Tonight.serve(self, set: NewSet, pairings: [Pairing], edit served: Set<(Int, Bool)>) -> Bool {
  before = served.size
  for at, lights in pairings {
    if @would_help(set, lights) { _ = served.add((at, set is :darks(_, _))) }
  }

  served.size > before
}

// The set that each light would ask for. The most wanted comes first, and so wins a tie in `rank`.
fn Tonight.candidates(self, pairings: [Pairing]) -> List<NewSet> {
  var wanted = Map<NewSet, Microseconds>()
  for lights in pairings {
    if not @can_rescue(lights) { continue }
    batch = lights.batch
    if lights.darks.is_empty() {
      wanted.get_or_insert(
        :darks(batch.exposure, @cooler_setting(batch.temperature)),
        0,
      ) += lights.time()
    }

    if lights.flats.is_empty() {
      wanted.get_or_insert(:flats(batch.session.filter), 0) += lights.time()
    }
  }

  wanted.keys().sorted_by(set => -wanted[set])
}

// The nearest whole degree, unless the tolerance is too tight for that.
fn Tonight.cooler_setting(self, measured: Temperature) -> Temperature {
  whole = Temperature.of(measured.round(0, :half_even) else panic("it's small"))
    else panic("the range ends on whole degrees")
  if @tolerances.allow_temperature(whole, measured) { whole } else { measured }
}
