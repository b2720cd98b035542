// The hours that no new set can rescue, and why.
import ./equipment { Change }
import ./facts { Exposure }
import ./frames { Filter }
import ./missing { Tonight }
import ./pairing { Microseconds, Pairing }

pub type Loss =
  | in_doubt(Filter, Change)  // the lights may be from before the change or after it
  | changed_since(Filter, Change)
  | too_old_for_flats(Filter)
  | too_old_for_darks(Exposure)

// The largest loss comes first. Lights that can have neither set are counted under their flats.
pub fn losses(
  pairings: [Pairing],
  changes: [Change],
  tonight: Tonight,
) -> List<(Loss, Microseconds)> {
  var lost = Map<Loss, Microseconds>()
  for lights in pairings {
    if loss(lights, changes, tonight) is some(reason) {
      lost.get_or_insert(reason, 0) += lights.time()
    }
  }

  lost.map((reason, time) => (reason, time)).sorted_by(((_, time)) => -time)
}

fn loss(lights: Pairing, changes: [Change], tonight: Tonight) -> Loss? {
  if tonight.can_have_flats(lights) {
    return if tonight.can_have_darks(lights) {
      none
    } else {
      :too_old_for_darks(lights.batch.exposure)
    }
  }

  filter = lights.batch.session.filter
  shot = lights.lights[0].taken.shooting_span()
  if changes.first_where(change => change.overlaps(shot)) is some(change) {
    return :in_doubt(filter, change)
  }

  since = shot.joined(tonight.now.shooting_span())
  change =
    changes.first_where(change => change.overlaps(since)) else return :too_old_for_flats(filter)
  :changed_since(filter, change)
}
