// Chooses one set of darks and one of flats, within the owner's tolerances. A set is shot in one
// night, or failing that for darks, on one calendar day.
part proofs/matching

import ./capture { Settings }
import ./equipment { Change, Setup }
import ./facts { Degrees, Exposure, Temperature }
import ./frames { Dark, Filter, Flat }
import ./stamps { Night, Stamp }

pub type Drift = Degrees where 0 <= it <= 200
pub type Percent = Int where 0 <= it <= 100
pub type Days = Int where it >= 0
pub type FrameCount = Int where it >= 1

pub data Tolerances {
  degrees: Drift,
  exposure_percent: Percent,
  dark_days: Days?,
  flat_days: Days?,
  min_darks: FrameCount,
  min_flats: FrameCount,
}

// What a light asks of its darks.
pub data DarkNeed { exposure: Exposure, temperature: Temperature, night: Night, settings: Settings }

// What a light has to share with its flats. `setup` is none if a change leaves it in doubt.
pub data Session { filter: Filter, setup: Setup?, night: Night, settings: Settings }

pub fn Session.of(filter: Filter, taken: Stamp, settings: Settings, changes: [Change]) -> Session {
  Session {
    filter,
    setup: equipment.setup_during(changes, taken.shooting_span()),
    night: taken.night(),
    settings: settings.for_flats(),
  }
}

pub fn Session.of_flat(flat: Flat, changes: [Change]) -> Session {
  Session.of(flat.filter, flat.taken, flat.settings, changes)
}

// A night has the number of the calendar day that it begins on.
pub type NightOrDay = Night

// One night's or one day's darks that are alike in exposure and settings. An uncooled camera warms
// and cools as it shoots them, so each light takes those that are near its own temperature.
pub data DarkRun { exposure: Exposure, date: NightOrDay?, settings: Settings }

fn DarkRun.of(dark: Dark) -> DarkRun {
  DarkRun { exposure: dark.exposure, date: dark.night(), settings: dark.settings }
}

// A calendar day's run is ranked as if that day were its night.
fn DarkRun.of_day(dark: Dark) -> DarkRun {
  DarkRun { exposure: dark.exposure, date: dark.taken?.day, settings: dark.settings }
}

fn is_timed(dark: Dark) -> Bool { dark.taken is some(stamp) and stamp.minute is not none }

spec fn is_like(dark: Dark, run: DarkRun) -> Bool {
  dark.exposure == run.exposure and dark.settings == run.settings
}

pub type DarkRuns = Map<DarkRun, List<Dark>>

pub type Library {
  pub readonly darks: DarkRuns,
  pub readonly darks_by_day: DarkRuns,  // just those with a time
  pub readonly flats: Map<Session, List<Flat>>,
  pub readonly changes: List<Change>,
}
  claim every run, darks in @darks {
    every dark in darks { is_like(dark, run) and dark.night() == run.date }
  }
  claim every run, darks in @darks_by_day {
    every dark in darks {
      is_like(dark, run) and run.date is some(day) and is_timed_on(dark, day)
    }
  }
  claim every session, flats in @flats {
    every flat in flats { session == Session.of_flat(flat, @changes) }
  }

pub fn Library.of(darks: [Dark], flats: [Flat], changes: [Change]) -> Library {
  claim result.changes == changes

  // Each frame is in its set, and no set has a frame more often than it was given.
  claim every dark in darks { result.darks.has(DarkRun.of(dark)) }
  claim every dark in darks {
    not is_timed(dark) or result.darks_by_day.has(DarkRun.of_day(dark))
  }

  claim every flat in flats { result.flats.has(Session.of_flat(flat, changes)) }

  claim every run, set in result.darks { set == darks.filter(dark => DarkRun.of(dark) == run) }
  claim every run, set in result.darks_by_day {
    set == darks.filter(is_timed).filter(dark => DarkRun.of_day(dark) == run)
  }

  claim every session, set in result.flats {
    set == flats.filter(flat => Session.of_flat(flat, changes) == session)
  }

  Library {
    darks: darks.group_by(dark => DarkRun.of(dark)),
    darks_by_day: darks.filter(is_timed).group_by(dark => DarkRun.of_day(dark)),
    flats: flats.group_by(flat => Session.of_flat(flat, changes)),
    changes,
  }
}

// A frame with no date can't be shown to be recent.
fn is_recent(shot: Night?, night: Night, limit: Days?) -> Bool {
  days = limit else return true
  shot is some(other) and (other - night).abs() <= days
}

pub fn Tolerances.allow_run(self, run: DarkRun, need: DarkNeed) -> Bool {
  (run.exposure.units - need.exposure.units).abs() * 100 <= need.exposure.units * @exposure_percent
    and is_recent(run.date, need.night, @dark_days)
    and run.settings.agree_with(need.settings)
}

pub fn Tolerances.allow_temperature(self, dark: Temperature, light: Temperature) -> Bool {
  (dark.units - light.units).abs() <= @degrees.units
}

pub fn Tolerances.allow_flats(self, flats: Session, lights: Session) -> Bool {
  lights.setup is not none
    and flats.setup == lights.setup
    and flats.filter == lights.filter
    and is_recent(flats.night, lights.night, @flat_days)
    and flats.settings.agree_with(lights.settings)
}

pub spec fn is_within(gap: Int, limit: Int) -> Bool { -limit <= gap <= limit }

pub spec fn dark_suits(dark: Dark, need: DarkNeed, tolerances: Tolerances) -> Bool {
  exposure = need.exposure.units
  is_within(100 * (dark.exposure.units - exposure), exposure * tolerances.exposure_percent)
    and is_within(dark.temperature.units - need.temperature.units, tolerances.degrees.units)
    and not capture.clash_for_darks(dark.settings, need.settings)
    and if tolerances.dark_days is some(days) {
      dark.night() is some(night) and is_within(night - need.night, days)
    } else {
      true
    }
}

// On each setting that matters, all state the same value, or none states one.
pub spec fn are_darks_alike(set: [Dark]) -> Bool {
  every a in set {
    every b in set { a.settings == b.settings }
  }
}

pub spec fn are_flats_alike(set: [Flat]) -> Bool {
  every a in set {
    every b in set {
      a.settings.camera == b.settings.camera and a.settings.binning == b.settings.binning
    }
  }
}

// They're all from one run, and none is repeated to make up the number.
spec fn is_from_one(runs: DarkRuns, set: [Dark]) -> Bool {
  set.size == 0 or any _, run in runs {
    every dark in set { set.count_of(dark) <= run.count_of(dark) }
  }
}

pub spec fn Library.has_darks(self, set: [Dark]) -> Bool {
  is_from_one(@darks, set) or is_from_one(@darks_by_day, set)
}

spec fn are_all_short(runs: DarkRuns, need: DarkNeed, tolerances: Tolerances) -> Bool {
  every _, darks in runs {
    darks.count(dark => dark_suits(dark, need, tolerances)) < tolerances.min_darks
  }
}

pub spec fn Library.lacks_darks(self, need: DarkNeed, tolerances: Tolerances) -> Bool {
  are_all_short(@darks, need, tolerances) and are_all_short(@darks_by_day, need, tolerances)
}

pub spec fn Library.has_flats(self, set: [Flat]) -> Bool {
  set.size == 0 or any _, flats in @flats { set == flats }
}

// Returns no darks if no set suits.
pub fn Library.choose_darks(self, need: DarkNeed, tolerances: Tolerances) -> List<Dark> {
  claim @has_darks(result)
  claim every dark in result { dark_suits(dark, need, tolerances) }
  claim are_darks_alike(result)
  claim result.is_empty() or result.size >= tolerances.min_darks
  claim if result.is_empty() { @lacks_darks(need, tolerances) }

  // A day's set is only taken if no night's suits.
  claim is_from_one(@darks, result) or are_all_short(@darks, need, tolerances)

  of_night = best_darks(@darks, need, tolerances)
  if of_night.is_empty() { best_darks(@darks_by_day, need, tolerances) } else { of_night }
}

// A day's run may also hold darks of the night before.
spec fn may_hold(run: DarkRun, dark: Dark) -> Bool {
  is_like(dark, run)
    and (dark.night() == run.date or (run.date is some(day) and is_timed_on(dark, day)))
}

// Rules out most runs without a look at their darks.
fn Tolerances.may_allow_part(self, run: DarkRun, need: DarkNeed) -> Bool {
  claim result or every dark: Dark { not (may_hold(run, dark) and dark_suits(dark, need, self)) }

  @allow_run(run, need)
    or (run.date is some(day)
      and day > need.night
      and @allow_run(DarkRun { ..run, date: day - 1 }, need))
}

fn Tolerances.allow_dark(self, dark: Dark, need: DarkNeed) -> Bool {
  claim result == dark_suits(dark, need, self)

  @allow_temperature(dark.temperature, need.temperature) and @allow_run(DarkRun.of(dark), need)
}

fn best_darks(runs: DarkRuns, need: DarkNeed, tolerances: Tolerances) -> List<Dark> {
  proved require every run, darks in runs {
    every dark in darks { may_hold(run, dark) }
  }

  claim is_from_one(runs, result)
  claim every dark in result { dark_suits(dark, need, tolerances) }
  claim are_darks_alike(result)
  claim result.is_empty() or result.size >= tolerances.min_darks
  claim if result.is_empty() { are_all_short(runs, need, tolerances) }

  var best = List<Dark>(), best_rank: DarkRank? = none
  for run, darks in runs {
    // The best set so far never mixes two runs.
    invariant is_from_one(runs, best)
    invariant best.is_empty() == (best_rank is none)
    invariant if best.is_empty() {
      every seen, others in runs {
        _rest.has(seen)
          or others.count(dark => dark_suits(dark, need, tolerances)) < tolerances.min_darks
      }
    }

    // This step keeps the proof quick.
    prove darks.count(dark => dark_suits(dark, need, tolerances))
      == darks.count(dark => tolerances.allow_dark(dark, need))

    // So does this one: a run that is ruled out has no dark that suits.
    prove tolerances.may_allow_part(run, need)
      or darks.count(dark => dark_suits(dark, need, tolerances)) == 0

    if darks.size < tolerances.min_darks or not tolerances.may_allow_part(run, need) { continue }

    // A run's darks can only make its rank worse, so most runs needn't be looked through.
    if best_rank is some(other) and other <= DarkRank.of(run, [], need) { continue }
    near = darks.filter(dark => tolerances.allow_dark(dark, need))
    if near.size < tolerances.min_darks { continue }

    rank = DarkRank.of(run, near, need)
    if best_rank is some(other) and other <= rank { continue }
    best = near
    best_rank = rank
  }

  best
}

spec fn is_timed_on(dark: Dark, day: Night) -> Bool {
  dark.taken is some(stamp) and stamp.minute is not none and stamp.day == day
}

// The lowest is the best. Temperature counts in whole degrees, so that a cooler's jitter doesn't
// spread one night's lights over several sets.
data DarkRank {
  settings_gap: Int,
  exposure_gap: Int,
  degrees_gap: Int,
  is_undated: Bool,
  days_gap: Int,
  date: Int,
  settings_text: Text,
}

DarkRank is Ordered

fn DarkRank.of(run: DarkRun, darks: [Dark], need: DarkNeed) -> DarkRank {
  var widest = 0
  for dark in darks {
    widest = max(widest, (dark.temperature.units - need.temperature.units).abs())
  }

  date = run.date else need.night
  DarkRank {
    settings_gap: run.settings.count_unstated(need.settings),
    exposure_gap: (run.exposure.units - need.exposure.units).abs(),
    degrees_gap: widest / 100,
    is_undated: run.date is none,
    days_gap: (date - need.night).abs(),
    date,
    settings_text: run.settings.suffix(),
  }
}

// Of the sets that state the most of the lights' settings, returns that of the nearest night, or of
// the earlier of two. Returns no flats if no set suits.
pub fn Library.choose_flats(self, lights: Session, tolerances: Tolerances) -> List<Flat> {
  claim @has_flats(result)
  claim are_flats_alike(result)
  claim every flat in result {
    tolerances.allow_flats(Session.of_flat(flat, @changes), lights)
  }

  claim result.is_empty() or result.size >= tolerances.min_flats
  claim if result.is_empty() {
    every session, flats in @flats {
      flats.size < tolerances.min_flats or not tolerances.allow_flats(session, lights)
    }
  }

  var best: Session? = none, best_rank = (0, 0, 0)
  for session, flats in @flats {
    nights_apart = (session.night - lights.night).abs()

    // Many sets would lose even if they stated every setting.
    if best is not none and best_rank < (0, nights_apart, session.night) { continue }
    if flats.size < tolerances.min_flats or not tolerances.allow_flats(session, lights) { continue }

    rank = (session.settings.count_unstated(lights.settings), nights_apart, session.night)
    if best is some(other) {
      if best_rank < rank { continue }
      if best_rank == rank and other.settings.suffix() <= session.settings.suffix() { continue }
    }

    best = session
    best_rank = rank
  }

  if best is some(session) { @flats[session] } else { [] }
}
