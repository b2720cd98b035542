// Compares the pairing and the ranking with a slow model, on small crowded collections.
import ./frames { Dark, FileId, Flat, Light }
import ./losses
import ./matching { Library }

type Day = Int where 0 <= it <= 4
type Step = Int where 0 <= it <= 2

table Hour | minute: stamps.MinuteOfDay? {
  unknown  | none
  dawn     | 360
  evening  | 1320
}

data When { day: Day, hour: Hour }
data Shot { kind: Step, when: When, is_filtered: Bool, is_long: Bool, warmth: Step }

data Limits {
  degrees: Step,
  is_exposure_loose: Bool,
  dark_days: Day?,
  flat_days: Day?,
  is_pair: Bool,
}

data Sky {
  lights: List<Light> = [],
  darks: List<Dark> = [],
  flats: List<Flat> = [],
  changes: List<Change>,
  tolerances: Tolerances,
}

const now = Stamp { day: 5, minute: 1200 }

fn When.stamp(self) -> Stamp { Stamp { day: @day, minute: @hour.minute } }

fn Sky.of(shots: [Shot], changes: [When], limits: Limits) -> Sky {
  fewest = if limits.is_pair { 2 } else { 1 }
  var sky = Sky {
    changes: changes.first_items(2).map(when => Change { logged: when.stamp(), note: "" }),
    tolerances: Tolerances {
      degrees: facts.Degrees.units(limits.degrees * 50),
      exposure_percent: if limits.is_exposure_loose { 10 } else { 0 },
      dark_days: limits.dark_days,
      flat_days: limits.flat_days,
      min_darks: fewest,
      min_flats: fewest,
    },
  }

  for inode, shot in shots {
    id = FileId { device: 0, inode }
    filter: Filter = if shot.is_filtered { "Ha" } else { none }
    exposure: Exposure = if shot.is_long { 100 } else { 90 }
    temperature: Temperature = facts.Degrees.units(shot.warmth * 70)
    taken = shot.when.stamp()
    match shot.kind {
      0 => sky.lights.push(Light { id, target: "M31", filter, exposure, temperature, taken })
      1 => sky.darks.push(Dark { id, exposure, temperature, taken })
      else => sky.flats.push(Flat { id, filter, taken })
    }
  }

  sky
}

fn Sky.pairings(self) -> List<Pairing> {
  pairing.pair(@lights, Library.of(@darks, @flats, @changes), @tolerances)
}

fn model_night(stamp: Stamp) -> Int {
  (stamp.day * 1440 + (stamp.minute else 720) - 720).floor_div(1440)
}

// The first and last minute that the stamp may mean, if a date alone covers `hours`.
fn model_ends(stamp: Stamp, hours: Int) -> List<Int> {
  [
    stamp.day * 1440 + (stamp.minute else 0),
    stamp.day * 1440 + (stamp.minute else (hours * 60 - 1)),
  ]
}

// The settings that matter for a kind, each as a text that's empty if it isn't stated.
fn flat_values(settings: Settings) -> List<Text> {
  [settings.camera else "", settings.binning.map(level => "{level}") else ""]
}

fn dark_values(settings: Settings) -> List<Text> {
  gain = settings.gain.map(each => "{each}") else ""
  flat_values(settings) + [gain, settings.offset.map(level => "{level}") else ""]
}

fn model_agrees(a: [Text], b: [Text]) -> Bool {
  List.filled_by(a.size, at => a[at] == "" or b[at] == "" or a[at] == b[at]).all(is_so => is_so)
}

// How many of the light's values the set states too.
fn model_shared(set: [Text], light: [Text]) -> Int {
  List.filled_by(set.size, at => light[at] != "" and set[at] == light[at]).count(is_so => is_so)
}

fn Sky.flat_suits(self, flat: Flat, light: Light) -> Bool {
  ends = model_ends(flat.taken, 36) + model_ends(light.taken, 36)
  flat.filter == light.filter
    and model_agrees(flat_values(flat.settings), flat_values(light.settings))
    and (model_night(flat.taken) - model_night(light.taken)).abs()
      <= (@tolerances.flat_days else 99)
    and @changes.all(change => {
      made = model_ends(change.logged, 24)
      ends.all(end => end < made[0]) or ends.all(end => end > made[1])
    })
}

fn stamp_of(dark: Dark) -> Stamp { dark.taken else panic("it's dated") }

fn Sky.dark_suits(self, dark: Dark, light: Light) -> Bool {
  slack = light.exposure.units * @tolerances.exposure_percent / 100
  days = (model_night(stamp_of(dark)) - model_night(light.taken)).abs()
  (dark.exposure.units - light.exposure.units).abs() <= slack
    and (dark.temperature.units - light.temperature.units).abs() <= @tolerances.degrees.units
    and days <= (@tolerances.dark_days else 99)
    and model_agrees(dark_values(dark.settings), dark_values(light.settings))
}

fn Sky.is_usable(self, light: Light) -> Bool {
  darks = @darks.filter(dark => @dark_suits(dark, light))
  flats = @flats.filter(flat => @flat_suits(flat, light))
  darks.any(a => {
    times =
      darks.filter(b => a.exposure == b.exposure and a.settings == b.settings).map(b => stamp_of(b))
    that_night = times.count(time => model_night(time) == model_night(stamp_of(a)))
    that_day = times.count(time => time.minute is not none and time.day == stamp_of(a).day)
    max(that_night, that_day) >= @tolerances.min_darks
  })
    and flats.any(a => {
      alike = flats.filter(b => flat_values(a.settings) == flat_values(b.settings))
      alike.count(b => model_night(a.taken) == model_night(b.taken)) >= @tolerances.min_flats
    })
}

fn Sky.usable(self) -> Int {
  @lights.filter(light => @is_usable(light)).sum(light => light.exposure.units)
}

fn Sky.after_shooting(self, sets: [NewSet]) -> Sky {
  var sky = copy self
  id = FileId { device: 1, inode: 0 }
  for set in sets {
    match set {
      :darks(exposure, temperature, settings) =>
        sky.darks.grow_by(2, Dark { id, exposure, temperature, taken: now, settings })
      :flats(filter, settings) => sky.flats.grow_by(2, Flat { id, filter, taken: now, settings })
    }
  }

  sky
}

test "the usable hours are the model's" (shots: List<Shot>, changes: List<When>, limits: Limits) {
  expect_usable_as_in_model(Sky.of(shots, changes, limits))
}

type FewTimes = List<When> where it.size <= 4

test "the usable hours are the model's with a few darks around noon" (
  when: When,
  darks: FewTimes,
  limits: Limits,
) {
  light = Shot { kind: 0, when, is_filtered: false, is_long: false, warmth: 0 }
  flat = Shot { ..light, kind: 2 }
  shots = darks.map(time => Shot { ..light, kind: 1, when: time }) + [light, flat, flat]
  expect_usable_as_in_model(Sky.of(shots, [], Limits { ..limits, is_pair: true }))
}

fn expect_usable_as_in_model(sky: Sky) {
  pairings = sky.pairings()
  expect pairing.total(pairings).usable == sky.usable()
  expect pairing.total(pairings).shot == sky.lights.sum(light => light.exposure.units)
  for each in pairings {
    expect each.lights.all(light => each.darks.all(dark => sky.dark_suits(dark, light)))
    expect each.lights.all(light => each.flats.all(flat => sky.flat_suits(flat, light)))
    expect Set.of(each.darks.map(dark => dark_values(dark.settings))).size <= 1
    expect Set.of(each.flats.map(flat => flat_values(flat.settings))).size <= 1
  }
}

fn NewSet.is_like(self, other: NewSet) -> Bool { (self is :flats(_, _)) == (other is :flats(_, _)) }

fn model_flats(light: Light) -> NewSet {
  :flats(light.filter, Settings { ..light.settings, gain: none, offset: none })
}

fn Sky.own_sets(self, light: Light) -> List<NewSet> {
  measured = light.temperature.units
  setting = if @tolerances.degrees == 0 { measured } else { (measured + 50) / 100 * 100 }
  [:darks(light.exposure, facts.Degrees.units(setting), light.settings), model_flats(light)]
}

fn Sky.rescued_by(self, set: NewSet) -> List<Light> {
  after = @after_shooting([set])
  @lights.filter(light => after.is_usable(light) and not @is_usable(light))
}

// What the set gains once those of its kind in `list[..place]` are shot: by itself, with the list's
// sets of the other kind, and for lights whose own set it is.
fn Sky.worth(self, set: NewSet, list: [NewSet], place: Int) -> (Int, Int, Int) {
  sky = @after_shooting(list[..place].filter(other => other.is_like(set)))
  alone = sky.rescued_by(set).sum(light => light.exposure.units)
  all = sky.after_shooting(list.filter(other => not other.is_like(set))).rescued_by(set)
  own = all.filter(light => @own_sets(light).has(set))
  (alone, all.sum(light => light.exposure.units) - alone, own.sum(light => light.exposure.units))
}

fn expect_list_is_right(sky: Sky) {
  rescues = Tonight.of(now, sky.changes, sky.tolerances).rank(sky.pairings())
  list = rescues.map(rescue => rescue.set)
  own_sets = Set.of(sky.lights.flat_map(light => sky.own_sets(light)))
  expect rescues.map(rescue => (-rescue.alone, -rescue.with_another)).is_sorted()
  for place, rescue in rescues {
    worth = sky.worth(rescue.set, list, place)
    expect rescue.alone + rescue.with_another > 0
    expect (rescue.alone, rescue.with_another) == (worth.0, worth.1)
    for other in own_sets { expect sky.worth(other, list, place) <= worth }
  }

  // The list doesn't stop early, even if it's empty.
  for other in own_sets { expect sky.worth(other, list, list.size) == (0, 0, 0) }

  // Hours that need both kinds are shown once under each.
  promised = rescues.sum(rescue => rescue.alone) + rescues.sum(rescue => rescue.with_another) / 2
  expect sky.after_shooting(list).usable() == sky.usable() + promised
}

test "each set is the best one left, and gains what it promised after those above it" (
  shots: List<Shot>,
  changes: List<When>,
  limits: Limits,
) {
  expect_list_is_right(Sky.of(shots, changes, limits))
}

type Warmth = Int where 0 <= it <= 8
data Uncooled { warmth: Warmth, has_flats: Bool, is_long: Bool }
type UncooledNight = List<Uncooled> where it.size <= 10

test "an uncooled camera's overlapping sets are each the best one left" (
  lights: UncooledNight,
  limits: Limits,
) {
  when = When { day: 4, hour: :evening }
  flat = Shot { kind: 2, when, is_filtered: true, is_long: false, warmth: 0 }
  shots = lights.map(light => {
    Shot { ..flat, kind: 0, is_filtered: light.has_flats, is_long: light.is_long }
  })

  var sky = Sky.of(shots + [flat, flat], [], limits)
  for at, light in lights {
    sky.lights[at].temperature = facts.Degrees.units(light.warmth * 60)
  }

  expect_list_is_right(sky)
}

test "the best set may be made to the values of a light that can't be rescued" {
  light = Shot {
    kind: 0,
    when: When { day: 0, hour: :unknown },
    is_filtered: false,
    is_long: false,
    warmth: 0,
  }

  shots = [
    Shot { ..light, when: When { day: 1, hour: :dawn }, is_long: true, warmth: 2 },
    light,
    Shot { ..light, when: When { day: 0, hour: :evening }, is_filtered: true, warmth: 1 },
    Shot { ..light, kind: 2 },
  ]

  limits = Limits {
    degrees: 2,
    is_exposure_loose: true,
    dark_days: none,
    flat_days: 0,
    is_pair: false,
  }

  expect_list_is_right(Sky.of(shots, [], limits))
}

test "once the list is shot, all that's left is beyond rescue" (
  shots: List<Shot>,
  changes: List<When>,
  limits: Limits,
) {
  expect_rest_is_lost(Sky.of(shots, changes, limits))
}

fn expect_rest_is_lost(sky: Sky) {
  tonight = Tonight.of(now, sky.changes, sky.tolerances)
  done = sky.after_shooting(tonight.rank(sky.pairings()).map(rescue => rescue.set))
  lost = losses.losses(sky.pairings(), sky.changes, tonight).sum(((_, time)) => time)
  expect done.usable() + lost == sky.lights.sum(light => light.exposure.units)
  expect tonight.rank(done.pairings()).is_empty()

  ideal = sky.lights.flat_map(light => {
    sets: List<NewSet> = [
      :darks(light.exposure, light.temperature, light.settings),
      model_flats(light),
    ]
    sets
  })

  expect sky.after_shooting(ideal).usable() == done.usable()
}

// What follows gives the frames settings. A collection has only a few rigs, so that sets form.

data Rig { camera: Bool?, gain: Step?, offset: Bool?, binning: Bool? }
type Rigs = List<Rig> where 1 <= it.size <= 3
data Rigged { shots: List<(Shot, Step)>, rigs: Rigs, changes: List<When>, limits: Limits }

fn Rig.settings(self) -> Settings {
  gains: [facts.Gain; 3] = [:plain(0), :plain(100), :iso(100)]
  var settings = Settings { gain: @gain.map(at => gains[at]) }
  if @camera is some(is_first) {
    settings.camera = if is_first { "A" } else { "B" }
  }

  if @offset is some(is_first) {
    settings.offset = if is_first { 0 } else { 50 }
  }

  if @binning is some(is_first) {
    settings.binning = if is_first { 1 } else { 2 }
  }

  settings
}

fn Rigged.sky(self) -> Sky {
  var sky = Sky.of(@shots.map(((shot, _)) => shot), @changes, @limits)
  settings = @shots.map(((_, pick)) => @rigs[pick % @rigs.size].settings())
  for edit light in sky.lights { light.settings = settings[light.id.inode] }
  for edit dark in sky.darks { dark.settings = settings[dark.id.inode] }
  for edit flat in sky.flats { flat.settings = settings[flat.id.inode] }

  // With no changes or limits on age, far more turns on the settings.
  if each(false, true) {
    sky.changes = []
    sky.tolerances = Tolerances { ..sky.tolerances, dark_days: none, flat_days: none }
  }

  sky
}

test "with settings, the hours that are usable or lost are the model's" (rigged: Rigged) {
  sky = rigged.sky()
  expect_usable_as_in_model(sky)
  expect_rest_is_lost(sky)
}

test "no set states more of a light's settings than the chosen one" (rigged: Rigged) {
  sky = Rigged { ..rigged, limits: Limits { ..rigged.limits, is_pair: false } }.sky()
  for each in sky.pairings() {
    light = each.lights[0]
    for dark in sky.darks.filter(other => sky.dark_suits(other, light)) {
      expect model_shared(dark_values(dark.settings), dark_values(light.settings))
        <= model_shared(dark_values(each.darks[0].settings), dark_values(light.settings))
    }

    for flat in sky.flats.filter(other => sky.flat_suits(other, light)) {
      expect model_shared(flat_values(flat.settings), flat_values(light.settings))
        <= model_shared(flat_values(each.flats[0].settings), flat_values(light.settings))
    }
  }
}

fn Sky.is_promised(self, set: NewSet, light: Light) -> Bool {
  shot = Sky { changes: @changes, tolerances: @tolerances }.after_shooting([set])
  (stated, wanted) = match set {
    :darks(_, _, settings) => (dark_values(settings), dark_values(light.settings))
    :flats(_, settings) => (flat_values(settings), flat_values(light.settings))
  }

  suits = shot.darks.any(dark => @dark_suits(dark, light))
    or shot.flats.any(flat => @flat_suits(flat, light))
  suits and model_shared(stated, wanted) == wanted.count(value => value != "")
}

// Like `worth`, but a set may now rescue more lights than it's promised to.
fn Sky.promise(self, set: NewSet, above: [NewSet]) -> (Int, Int, Int) {
  var alone = 0, with_another = 0, own = 0
  for light in @lights {
    if not @is_promised(set, light) { continue }
    if above.any(other => other.is_like(set) and @is_promised(other, light)) { continue }
    helped = @after_shooting(@own_sets(light).filter(other => not other.is_like(set)))
    if helped.is_usable(light) or not helped.after_shooting([set]).is_usable(light) { continue }

    time = light.exposure.units
    if @after_shooting([set]).is_usable(light) { alone += time } else { with_another += time }
    if @own_sets(light).has(set) { own += time }
  }

  (alone, with_another, own)
}

test "with settings, each set is the best one left, and the list gains at least what it promised" (
  rigged: Rigged,
) {
  sky = rigged.sky()
  rescues = Tonight.of(now, sky.changes, sky.tolerances).rank(sky.pairings())
  list = rescues.map(rescue => rescue.set)
  own_sets = Set.of(sky.lights.flat_map(light => sky.own_sets(light)))
  var promised = sky.usable()
  for place, rescue in rescues {
    promise = sky.promise(rescue.set, list[..place])
    expect own_sets.has(rescue.set) and rescue.alone + rescue.with_another > 0
    expect (rescue.alone, rescue.with_another) == (promise.0, promise.1)
    expect own_sets.all(other => sky.promise(other, list[..place]) <= promise)

    promised += rescue.alone
    expect sky.after_shooting(list[..=place]).usable() >= promised
  }

  expect sky.after_shooting(list).usable() == promised + rescues.sum(each => each.with_another) / 2
}
