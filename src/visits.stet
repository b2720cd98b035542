// The folders that the walks have come to, so that none is read twice in the same way.
import ./facts { Reading }
import ./frames { FileId }
import ./listings { Listing }
import ./places { Place }

pub data Visit { place: Place, listing: Listing }

pub type Visits {
  real: Set<FileId> = Set(),

  // Links can give a folder exponentially many paths, but only a few ways to be read.
  linked: Set<(FileId, Reading, Reading)> = Set(),

  // Each folder's first visit, so that a skipped link can read it again without the disk.
  pub readonly remembered: Map<FileId, Visit> = Map(),
}

pub fn Visits.new() -> Visits { Visits {} }

// Returns false if the folder has already been read in this way.
pub fn Visits.add(edit self, place: Place) -> Bool {
  if not place.is_link { return @real.add(place.id) }
  @linked.add((place.id, place.reading, place.hints))
}

pub fn Visits.remember(edit self, take place: Place, take listing: Listing) {
  id = place.id
  if not @remembered.has(id) { @remembered[id] = Visit { place, listing } }
}
