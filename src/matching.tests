import time
import ./frames { FileId }

const id = FileId { device: 0, inode: 0 }

const pairs = Tolerances {
  degrees: 2,
  exposure_percent: 0,
  dark_days: none,
  flat_days: none,
  min_darks: 2,
  min_flats: 2,
}

const need = DarkNeed { exposure: 300, temperature: -10, night: 100, settings: Settings {} }

fn darks(exposure: Exposure, temperature: Temperature, night: time.DayNumber?) -> List<Dark> {
  List.filled(2, Dark { id, exposure, temperature, taken: night.map(day => Stamp { day }) })
}

fn chosen_darks(all: [Dark], tolerances: Tolerances = pairs) -> List<Dark> {
  Library.of(all, [], []).choose_darks(need, tolerances)
}

fn evening(day: time.DayNumber) -> Stamp { Stamp { day, minute: 22 * 60 } }

fn flats(filter: Filter, day: time.DayNumber) -> List<Flat> {
  List.filled(2, Flat { id, filter, taken: evening(day) })
}

fn chosen_flats(all: [Flat], changes: [Change] = [], tolerances: Tolerances = pairs) -> List<Flat> {
  lights = Session.of("Ha", evening(100), Settings {}, changes)
  Library.of([], all, changes).choose_flats(lights, tolerances)
}

test "each tolerance for darks includes its limit" {
  loose = Tolerances { ..pairs, exposure_percent: 10, dark_days: 30 }
  expect chosen_darks(darks(each(270, 330), each(-12, -8), each(70, 130)), loose).size == 2
  beyond = each(
    darks(269.99, -10, 100),
    darks(330.01, -10, 100),
    darks(300, -12.01, 100),
    darks(300, -7.99, 100),
    darks(300, -10, 69),
    darks(300, -10, 131),
    darks(300, -10, none),
  )

  expect chosen_darks(beyond, loose).is_empty()
}

test "a set is the darks of one night that are near enough" {
  drifting = darks(300, -11, 90) + darks(300, -9, 90)
  expect chosen_darks(drifting + darks(300, -5, 90)) == drifting
  expect chosen_darks(darks(300, -10, 90)[..1] + darks(300, -10, 91)[..1]).is_empty()
}

test "darks are chosen by exposure, then temperature, then date" {
  (better, worse) = each(
    (darks(300, -12, 1), darks(301, -10, 100)),
    (darks(300, -10, 1), darks(300, -11, 100)),
    (darks(300, -10.4, 99), darks(300, -10, 98)),
    (darks(300, -10, 99), darks(300, -10, 101)),
    (darks(300, -10, 1), darks(300, -10, none)),
  )

  loose = Tolerances { ..pairs, exposure_percent: 10 }
  expect chosen_darks(each(better + worse, worse + better), loose) == better
}

fn around_noon(exposure: Exposure, temperature: Temperature, day: time.DayNumber) -> List<Dark> {
  [
    Dark { id, exposure, temperature, taken: Stamp { day, minute: 11 * 60 + 59 } },
    Dark { id, exposure, temperature, taken: Stamp { day, minute: 12 * 60 } },
  ]
}

test "any night's set beats a day's, and days are compared as if they were nights" {
  (better, worse) = each(
    (darks(301, -12, none), around_noon(300, -10, 100)),
    (around_noon(300, -12, 1), around_noon(301, -10, 100)),
    (around_noon(300, -10, 1), around_noon(300, -11, 100)),
    (around_noon(300, -10, 102), around_noon(300, -10, 97)),
    (around_noon(300, -10, 98), around_noon(300, -10, 102)),
  )

  loose = Tolerances { ..pairs, exposure_percent: 10 }
  expect chosen_darks(each(better + worse, worse + better), loose) == better
}

test "each dark in a day's set has a time, and is recent by its own night" {
  strict = Tolerances { ..pairs, dark_days: 2 }
  expect chosen_darks(around_noon(300, -10, each(99, 102)), strict).size == 2
  expect chosen_darks(around_noon(300, -10, each(98, 103)), strict).is_empty()
  expect chosen_darks([around_noon(300, -10, 100)[0], darks(300, -10, 100)[0]]).is_empty()
}

test "flats are those of the nearest night with the same filter" {
  all = flats("Ha", 103) + flats("Ha", 97) + flats("Ha", 90) + flats("R", 100) + flats(none, 100)
  expect chosen_flats(all + flats("Ha", 100)[..1]) == flats("Ha", 97)
  expect chosen_flats(all, [], Tolerances { ..pairs, flat_days: 3 }) == flats("Ha", 97)
  expect chosen_flats(all, [], Tolerances { ..pairs, flat_days: 2 }).is_empty()
}

test "nearer flats are passed over if a change comes between" {
  all = flats("Ha", 98) + flats("Ha", 150)
  expect chosen_flats(all, [change_on(99)]) == flats("Ha", 150)
  expect chosen_flats(all, [change_on(149), change_on(99)]).is_empty()
}

test "two frames that are both in doubt aren't matched" {
  expect chosen_flats(flats("Ha", 100), [change_on(100)]).is_empty()
}

fn change_on(day: time.DayNumber) -> Change { Change { logged: Stamp { day }, note: "" } }

const all_four = Settings { camera: "A", gain: :plain(100), offset: 50, binning: 1 }

fn darks_with(settings: Settings, set: [Dark]) -> List<Dark> {
  set.map(dark => Dark { ..dark, settings })
}

fn flats_with(settings: Settings, day: time.DayNumber) -> List<Flat> {
  flats("Ha", day).map(flat => Flat { ..flat, settings })
}

fn darks_for(settings: Settings, all: [Dark]) -> List<Dark> {
  loose = Tolerances { ..pairs, exposure_percent: 10 }
  Library.of(all, [], []).choose_darks(DarkNeed { ..need, settings }, loose)
}

fn flats_for(settings: Settings, all: [Flat]) -> List<Flat> {
  Library.of([], all, []).choose_flats(Session.of("Ha", evening(100), settings, []), pairs)
}

test "all four settings matter for darks, and only the camera and the binning for flats" {
  (other, flat_count) = each(
    (Settings { camera: "B" }, 0),
    (Settings { gain: :plain(0) }, 2),
    (Settings { gain: :iso(100) }, 2),
    (Settings { offset: 0 }, 2),
    (Settings { binning: 2 }, 0),
  )

  expect darks_for(all_four, darks_with(other, darks(300, -10, 100))).is_empty()
  expect flats_for(all_four, flats_with(other, 100)).size == flat_count

  // Nor can such a frame make up a set with one that differs, or says nothing.
  first = each(all_four, Settings {})
  set = each(darks(300, -10, 100), around_noon(300, -10, 100))
  expect darks_for(Settings {}, darks_with(other, set)).size == 2
  expect darks_for(Settings {}, darks_with(first, set[..1]) + darks_with(other, set[1..]))
    .is_empty()
  expect flats_for(Settings {}, flats_with(first, 100)[..1] + flats_with(other, 100)[..1]).size
    == if first == all_four { 0 } else { flat_count }
}

test "the set that states the most of the light's settings is chosen, but a night's comes first" {
  two = Settings { camera: "A", binning: 1 }
  one = each(
    Settings { camera: "A" },
    Settings { gain: :plain(100) },
    Settings { offset: 50 },
    Settings { binning: 1 },
  )
  (better, worse) = each(
    (darks_with(two, darks(301, -12, none)), darks_with(one, darks(300, -10, 100))),
    (darks_with(one, darks(301, -12, none)), darks(300, -10, 100)),
    (darks_with(one, around_noon(301, -12, 1)), around_noon(300, -10, 100)),
    (darks(301, -12, none), darks_with(all_four, around_noon(300, -10, 100))),
  )

  expect darks_for(all_four, each(better + worse, worse + better)) == better
  expect flats_for(all_four, flats_with(one, 100) + flats_with(two, 1)) == flats_with(two, 1)
}

test "sets that otherwise tie go by their settings' text" {
  (first, second) = each(
    (Settings {}, Settings { binning: 1 }),
    (Settings { binning: 10 }, Settings { binning: 2 }),
    (Settings { camera: "Z" }, Settings { binning: 1 }),
    (Settings { camera: "A 2" }, Settings { camera: "A" }),
  )

  both = each([first, second], [second, first])
  expect darks_for(
    Settings {},
    both.flat_map(settings => darks_with(settings, darks(300, -10, 99))),
  ) == darks_with(first, darks(300, -10, 99))
  expect flats_for(Settings {}, both.flat_map(settings => flats_with(settings, 99)))
    == flats_with(first, 99)

  earlier = darks_with(second, darks(300, -10, 99))
  expect darks_for(Settings {}, darks_with(first, darks(300, -10, 101)) + earlier) == earlier
  expect flats_for(Settings {}, flats_with(first, 101) + flats_with(second, 99))
    == flats_with(second, 99)
}
