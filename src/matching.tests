import time
import ./frames { FileId }

const id = FileId { device: 0, inode: 0 }

const pairs = Tolerances {
  degrees: 2,
  exposure_percent: 0,
  dark_days: none,
  flat_days: none,
  min_darks: 2,
  min_flats: 2,
}

const need = DarkNeed { exposure: 300, temperature: -10, night: 100 }

fn darks(exposure: Exposure, temperature: Temperature, night: time.DayNumber?) -> List<Dark> {
  List.filled(2, Dark { id, exposure, temperature, taken: night.map(day => Stamp { day }) })
}

fn chosen_darks(all: [Dark], tolerances: Tolerances = pairs) -> List<Dark> {
  Library.of(all, [], []).choose_darks(need, tolerances)
}

fn evening(day: time.DayNumber) -> Stamp { Stamp { day, minute: 22 * 60 } }

fn flats(filter: Filter, day: time.DayNumber) -> List<Flat> {
  List.filled(2, Flat { id, filter, taken: evening(day) })
}

fn chosen_flats(all: [Flat], changes: [Change] = [], tolerances: Tolerances = pairs) -> List<Flat> {
  Library.of([], all, changes).choose_flats(Session.of("Ha", evening(100), changes), tolerances)
}

test "each tolerance for darks includes its limit" {
  loose = Tolerances { ..pairs, exposure_percent: 10, dark_days: 30 }
  expect chosen_darks(darks(each(270, 330), each(-12, -8), each(70, 130)), loose).size == 2
  beyond = each(
    darks(269.99, -10, 100),
    darks(330.01, -10, 100),
    darks(300, -12.01, 100),
    darks(300, -7.99, 100),
    darks(300, -10, 69),
    darks(300, -10, 131),
    darks(300, -10, none),
  )

  expect chosen_darks(beyond, loose).is_empty()
}

test "a set is the darks of one night that are near enough" {
  drifting = darks(300, -11, 90) + darks(300, -9, 90)
  expect chosen_darks(drifting + darks(300, -5, 90)) == drifting
  expect chosen_darks(darks(300, -10, 90)[..1] + darks(300, -10, 91)[..1]).is_empty()
}

test "darks are chosen by exposure, then temperature, then date" {
  (better, worse) = each(
    (darks(300, -12, 1), darks(301, -10, 100)),
    (darks(300, -10, 1), darks(300, -11, 100)),
    (darks(300, -10.4, 99), darks(300, -10, 98)),
    (darks(300, -10, 99), darks(300, -10, 101)),
    (darks(300, -10, 1), darks(300, -10, none)),
  )

  loose = Tolerances { ..pairs, exposure_percent: 10 }
  expect chosen_darks(each(better + worse, worse + better), loose) == better
}

fn around_noon(exposure: Exposure, temperature: Temperature, day: time.DayNumber) -> List<Dark> {
  [
    Dark { id, exposure, temperature, taken: Stamp { day, minute: 11 * 60 + 59 } },
    Dark { id, exposure, temperature, taken: Stamp { day, minute: 12 * 60 } },
  ]
}

test "any night's set beats a day's, and days are compared as if they were nights" {
  (better, worse) = each(
    (darks(301, -12, none), around_noon(300, -10, 100)),
    (around_noon(300, -12, 1), around_noon(301, -10, 100)),
    (around_noon(300, -10, 1), around_noon(300, -11, 100)),
    (around_noon(300, -10, 102), around_noon(300, -10, 97)),
    (around_noon(300, -10, 98), around_noon(300, -10, 102)),
  )

  loose = Tolerances { ..pairs, exposure_percent: 10 }
  expect chosen_darks(each(better + worse, worse + better), loose) == better
}

test "each dark in a day's set has a time, and is recent by its own night" {
  strict = Tolerances { ..pairs, dark_days: 2 }
  expect chosen_darks(around_noon(300, -10, each(99, 102)), strict).size == 2
  expect chosen_darks(around_noon(300, -10, each(98, 103)), strict).is_empty()
  expect chosen_darks([around_noon(300, -10, 100)[0], darks(300, -10, 100)[0]]).is_empty()
}

test "flats are those of the nearest night with the same filter" {
  all = flats("Ha", 103) + flats("Ha", 97) + flats("Ha", 90) + flats("R", 100) + flats(none, 100)
  expect chosen_flats(all + flats("Ha", 100)[..1]) == flats("Ha", 97)
  expect chosen_flats(all, [], Tolerances { ..pairs, flat_days: 3 }) == flats("Ha", 97)
  expect chosen_flats(all, [], Tolerances { ..pairs, flat_days: 2 }).is_empty()
}

test "nearer flats are passed over if a change comes between" {
  all = flats("Ha", 98) + flats("Ha", 150)
  expect chosen_flats(all, [change_on(99)]) == flats("Ha", 150)
  expect chosen_flats(all, [change_on(149), change_on(99)]).is_empty()
}

test "two frames that are both in doubt aren't matched" {
  expect chosen_flats(flats("Ha", 100), [change_on(100)]).is_empty()
}

fn change_on(day: time.DayNumber) -> Change { Change { logged: Stamp { day }, note: "" } }
