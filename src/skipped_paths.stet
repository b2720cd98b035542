// Goes through the skipped folders, for their logs and for paths that may date a surveyed frame.
import ./collection { Sightings }
import ./facts { Fact, mentions }
import ./frames { FileId }
import ./identify { Sighting }
import ./listings { Entry, Lister }
import ./places { Labeler, Place, is_among }
import ./skipped_dates { is_mistyped_date, named_dates }
import ./visits { Visits }

// The skipped paths to one frame. Those that were `reread` from memory are never given to the
// kernel, since they may have more links than that would follow.
pub data SkippedPaths { listed: List<Sighting> = [], reread: List<Sighting> = [] }

// Starts at the folders in `waiting`, once the survey has found all of its `files`.
pub fn gather(
  take waiting: Deque<Place>,
  files: Map<FileId, Sightings>,
  labeler: Labeler,
  take visits: Visits,
  edit lister: Lister,
) -> Map<FileId, SkippedPaths> {
  var paths = Map<FileId, SkippedPaths>(), relinked = Deque<Place>()
  while waiting.pop_front() is some(place) {
    if place.is_link and visits.remembered.has(place.id) {
      relinked.push_back(place)
      continue
    }

    if not (place.is_link or visits.add(place)) { continue }
    var listing = lister.list(place, needs_frames: false) else continue
    listing.frames.retain(frame => files.has(frame.id))
    for frame in listing.frames {
      path = labeler.sighting(place, frame)
      if is_repeat(path, files[frame.id]) { continue }
      paths.get_or_insert(frame.id, SkippedPaths {}).listed.push(path)
    }

    add_folders(place, listing.folders, labeler, edit waiting)
    visits.remember(place, listing)
  }

  reread(relinked, labeler, visits, edit paths)
  paths
}

// A link to a folder that has been listed leads to no new log or home, but may date a light.
fn reread(
  take waiting: Deque<Place>,
  labeler: Labeler,
  take visits: Visits,
  edit paths: Map<FileId, SkippedPaths>,
) {
  var known_by_folder = Map<FileId, List<Known>>()
  while waiting.pop_front() is some(place) {
    if not visits.add(place) { continue }
    first = visits.remembered.get(place.id) else continue

    // Every frame gets one such path, since having any decides which of its names comes first.
    is_new = not known_by_folder.has(place.id)
    edit known = known_by_folder.get_or_insert(place.id, [])
    for at, frame in first.listing.frames {
      if not (is_new or known[at].heeds(place.reading)) { continue }
      path = labeler.sighting(place, frame)
      if is_new { known.push(Known.of(path.name, first.place)) }
      paths.get_or_insert(frame.id, SkippedPaths {}).reread.push(path)
    }

    add_folders(place, first.listing.folders, labeler, edit waiting)
  }
}

fn add_folders(place: Place, folders: [Entry], labeler: Labeler, edit waiting: Deque<Place>) {
  // Each subfolder of a skipped folder is searched too.
  claim every folder in folders {
    place.ancestors.has(folder.id) or is_among(folder, place, waiting)
  }

  for at, folder in folders {
    invariant every each in folders[..at] {
      place.ancestors.has(each.id) or is_among(each, place, waiting)
    }

    if not place.ancestors.has(folder.id) { waiting.push_back(labeler.place_below(place, folder)) }
  }
}

// Most skipped paths can't change a frame's date. What follows leaves those out, to save time.

// Whether a hard link only repeats the date of the frame's one home, as most of a backup's do.
fn is_repeat(skipped: Sighting, surveyed: [Sighting]) -> Bool {
  surveyed is [home]
    and skipped.is_home
    and named_dates(skipped) == named_dates(home)
    and skipped.folder.all(fact => fact is not :date(_) or home.folder.has(fact))
    and not (skipped.name.any(is_mistyped_date) or skipped.folder.any(is_mistyped_date))
    and identify.is_rightly_filed(surveyed)
}

// What a frame's first path in a folder said.
data Known { is_dated: Bool, is_calibration: Bool }

fn Known.of(name: [Fact], place: Place) -> Known {
  said = name + place.reading
  is_raw = not (said.has(:processed) or place.hints.has(:processed))
  Known {
    is_dated: is_raw and mentions(said, :date),
    is_calibration: is_raw and identify.names_calibration(said),
  }
}

// Whether a linked folder with this reading could still date the frame, or set it aside. This
// spares reading a library's names again for every night that links to it.
fn Known.heeds(self, folder: [Fact]) -> Bool {
  mentions(folder, :impossible)
    or (not @is_calibration and (not @is_dated or mentions(folder, :date)))
}
