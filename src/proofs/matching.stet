// Ties the runs that a library chooses from to the darks that it was given.
part of matching

// Darks are never called missing if one night or one day has enough that suit and are alike.
pub proof fn no_darks_are_overlooked(
  darks: [Dark],
  flats: [Flat],
  changes: [Change],
  need: DarkNeed,
  tolerances: Tolerances,
  exposure: Exposure,
  settings: Settings,
  date: Night,
) {
  claim if Library.of(darks, flats, changes).choose_darks(need, tolerances).is_empty() {
    suitable = darks.filter(
      dark => dark.exposure == exposure
        and dark.settings == settings
        and dark_suits(dark, need, tolerances)
    )
    suitable.count(dark => dark.night() == date) < tolerances.min_darks
      and suitable.count(dark => is_timed_on(dark, date)) < tolerances.min_darks
  }

  runs_hold_all(darks, need, tolerances, exposure, settings, date)
  spec run = DarkRun { exposure, date, settings }
  prove (Library.of(darks, flats, changes).darks.get(run) else [])
    == darks.filter(dark => DarkRun.of(dark) == run)
  prove (Library.of(darks, flats, changes).darks_by_day.get(run) else [])
    == darks.filter(is_timed).filter(dark => DarkRun.of_day(dark) == run)
}

proof fn runs_hold_all(
  darks: [Dark],
  need: DarkNeed,
  tolerances: Tolerances,
  exposure: Exposure,
  settings: Settings,
  date: Night,
) {
  spec run = DarkRun { exposure, date, settings }
  spec suitable = darks.filter(
    dark => dark.exposure == exposure
      and dark.settings == settings
      and dark_suits(dark, need, tolerances)
  )
  claim suitable.count(dark => dark.night() == date)
    == darks
      .filter(dark => DarkRun.of(dark) == run)
      .count(dark => dark_suits(dark, need, tolerances))
  claim suitable.count(dark => is_timed_on(dark, date))
    == darks
      .filter(is_timed)
      .filter(dark => DarkRun.of_day(dark) == run)
      .count(dark => dark_suits(dark, need, tolerances))

  if darks.size > 0 {
    runs_hold_all(darks[..darks.size - 1], need, tolerances, exposure, settings, date)
  }
}
