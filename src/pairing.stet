// Pairs every light with its darks and flats, and totals the hours.
import ./capture { Settings }
import ./equipment { Change }
import ./facts { Exposure, Fact, Temperature, Topic }
import ./frames { Dark, Flat, Light }
import ./matching { DarkNeed, Library, Session, Tolerances }

// What the lights in one pairing have in common.
pub data Batch {
  target: Text,
  session: Session,
  exposure: Exposure,
  temperature: Temperature,
  settings: Settings,
}

pub fn Batch.of(light: Light, changes: [Change]) -> Batch {
  Batch {
    target: light.target,
    session: Session.of(light.filter, light.taken, light.settings, changes),
    exposure: light.exposure,
    temperature: light.temperature,
    settings: light.settings,
  }
}

pub fn Batch.dark_need(self) -> DarkNeed {
  DarkNeed {
    exposure: @exposure,
    temperature: @temperature,
    night: @session.night,
    settings: @settings,
  }
}

// A set that's missing is empty.
pub data Pairing { batch: Batch, lights: List<Light>, darks: List<Dark>, flats: List<Flat> }

pub spec fn flat_suits(
  flat: Flat,
  light: Light,
  changes: [Change],
  tolerances: Tolerances,
) -> Bool {
  flat.filter == light.filter
    and not capture.clash_for_flats(flat.settings, light.settings)
    and (every change in changes {
      not equipment.may_separate(change, flat.taken.shooting_span(), light.taken.shooting_span())
    })
    and if tolerances.flat_days is some(days) {
      matching.is_within(flat.taken.night() - light.taken.night(), days)
    } else {
      true
    }
}

pub spec fn need_of(light: Light) -> DarkNeed {
  DarkNeed {
    exposure: light.exposure,
    temperature: light.temperature,
    night: light.taken.night(),
    settings: light.settings,
  }
}

// Whatever the tolerances, a frame never suits a light if the two state different values of a
// setting that matters.
pub proof fn no_setting_is_contradicted(
  light: Light,
  dark: Dark,
  flat: Flat,
  changes: [Change],
  tolerances: Tolerances,
  topic: Topic,
  stated: Fact,
  other: Fact,
) {
  require light.settings.states(stated), facts.is_on(stated, topic)
  require facts.is_on(other, topic), other != stated
  claim if dark.settings.states(other) { not matching.dark_suits(dark, need_of(light), tolerances) }
  claim if flat.settings.states(other) and topic is :camera | :binning {
    not flat_suits(flat, light, changes, tolerances)
  }
}

// Every set suits every light, and is only missing if the library has none that would.
spec fn is_right(each: Pairing, light: Light, library: Library, tolerances: Tolerances) -> Bool {
  (every dark in each.darks { matching.dark_suits(dark, need_of(light), tolerances) })
    and (every flat in each.flats { flat_suits(flat, light, library.changes, tolerances) })
    and (each.darks.size >= tolerances.min_darks
      or (each.darks.size == 0 and library.lacks_darks(need_of(light), tolerances)))
    and (each.flats.size >= tolerances.min_flats
      or (each.flats.size == 0 and every _, flats in library.flats {
        flats.size < tolerances.min_flats
          or every flat in flats { not flat_suits(flat, light, library.changes, tolerances) }
      }))
}

pub fn pair(lights: [Light], library: Library, tolerances: Tolerances) -> List<Pairing> {
  claim every each in result {
    every light in each.lights { is_right(each, light, library, tolerances) }
  }

  // No set mixes settings, even for a light that states none.
  claim every each in result {
    matching.are_darks_alike(each.darks) and matching.are_flats_alike(each.flats)
  }

  // A light's hours are filed under its own target and filter.
  claim every each in result {
    every light in each.lights {
      each.batch.target == light.target and each.batch.session.filter == light.filter
    }
  }

  // The sets to shoot are worked out from each batch, so it has to have its own lights' settings.
  claim every each in result {
    each.lights == lights.filter(light => Batch.of(light, library.changes) == each.batch)
  }

  // Every set is one that the owner has.
  claim every each in result {
    library.has_darks(each.darks) and library.has_flats(each.flats)
  }

  // No exposure is lost, and none is added twice.
  claim result.sum(each => exposure_of(each.lights)) == exposure_of(lights)

  batches = lights.group_by(light => Batch.of(light, library.changes))
  proof sum_by_groups(
    lights,
    light => Batch.of(light, library.changes),
    batches,
    light => light.exposure.units,
  )
  var pairings = List<Pairing>()
  for at, entry in batches.entry_list() {
    invariant pairings.sum(each => exposure_of(each.lights))
      == batches.entry_list()[..at].sum(e => e.value.sum(light => light.exposure.units))

    pairings.push(pair_batch(entry.key, entry.value, library, tolerances))
  }

  pairings
}

fn pair_batch(batch: Batch, lights: [Light], library: Library, tolerances: Tolerances) -> Pairing {
  proved require every light in lights { Batch.of(light, library.changes) == batch }
  claim result.batch == batch and result.lights == lights
  claim library.has_darks(result.darks) and library.has_flats(result.flats)
  claim matching.are_darks_alike(result.darks) and matching.are_flats_alike(result.flats)
  claim every light in lights { is_right(result, light, library, tolerances) }

  prove every light in lights {
    every flat: Flat {
      tolerances.allow_flats(Session.of_flat(flat, library.changes), batch.session)
        == flat_suits(flat, light, library.changes, tolerances)
    }
  } by {
    // Comparing setups, as the code does, is the same as looking for a change between the frames.
    equipment.same_setup(library.changes, flat.taken.shooting_span(), light.taken.shooting_span())
  }

  Pairing {
    batch,
    lights,
    darks: library.choose_darks(batch.dark_need(), tolerances),
    flats: library.choose_flats(batch.session, tolerances),
  }
}

pub spec fn exposure_of(lights: [Light]) -> Int { lights.sum(light => light.exposure.units) }

pub type Microseconds = Int

pub fn Pairing.time(self) -> Microseconds { @lights.sum(light => light.exposure.units) }

pub fn Pairing.is_usable(self) -> Bool { not @darks.is_empty() and not @flats.is_empty() }

pub data Total { shot: Microseconds = 0, usable: Microseconds = 0 }

pub fn total(pairings: [Pairing]) -> Total {
  claim result.shot == pairings.sum(each => exposure_of(each.lights))
  claim result.usable == pairings.sum(each => {
    if each.darks.size > 0 and each.flats.size > 0 { exposure_of(each.lights) } else { 0 }
  })

  var sum = Total {}
  for pairing in pairings {
    sum.shot += pairing.time()
    if pairing.is_usable() { sum.usable += pairing.time() }
  }

  sum
}
