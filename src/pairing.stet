// Pairs every light with its darks and flats, and totals the hours.
import ./equipment { Change }
import ./facts { Exposure, Temperature }
import ./frames { Dark, Flat, Light }
import ./matching { DarkNeed, Library, Session, Tolerances }

// What the lights in one pairing have in common.
pub data Batch { target: Text, session: Session, exposure: Exposure, temperature: Temperature }

pub fn Batch.of(light: Light, changes: [Change]) -> Batch {
  Batch {
    target: light.target,
    session: Session.of(light.filter, light.taken, changes),
    exposure: light.exposure,
    temperature: light.temperature,
  }
}

pub fn Batch.dark_need(self) -> DarkNeed {
  DarkNeed { exposure: @exposure, temperature: @temperature, night: @session.night }
}

// A set that's missing is empty.
pub data Pairing { batch: Batch, lights: List<Light>, darks: List<Dark>, flats: List<Flat> }

pub fn pair(
  lights: [Light],
  library: Library,
  changes: [Change],
  tolerances: Tolerances,
) -> List<Pairing> {
  var pairings = List<Pairing>()
  for batch, members in lights.group_by(light => Batch.of(light, changes)) {
    pairings.push(Pairing {
      batch,
      lights: members,
      darks: library.choose_darks(batch.dark_need(), tolerances),
      flats: library.choose_flats(batch.session, tolerances),
    })
  }

  pairings
}

pub type Microseconds = Int

pub fn Pairing.time(self) -> Microseconds { @lights.sum(light => light.exposure.units) }

pub fn Pairing.is_usable(self) -> Bool { not @darks.is_empty() and not @flats.is_empty() }

pub data Total { shot: Microseconds = 0, usable: Microseconds = 0 }

pub fn total(pairings: [Pairing]) -> Total {
  var sum = Total {}
  for pairing in pairings {
    sum.shot += pairing.time()
    if pairing.is_usable() { sum.usable += pairing.time() }
  }

  sum
}
