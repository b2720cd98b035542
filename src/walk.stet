// Walks the owner's folders, through symbolic links too, and gathers the paths to each frame. It
// stops at the folders that are to be skipped.
import ./collection { Sightings }
import ./frames { FileId }
import ./listings { Entry, Lister, Listing }
import ./places { Labeler, Place, is_among }
import ./roots { Root }
import ./visits { Visits }

pub data Walk {
  names_to_skip: List<Text>,
  given: Set<FileId>,
  files: Map<FileId, Sightings> = Map(),
  skipped: Set<FileId> = Set(),        // the folders to count as skipped
  stopped_at: Deque<Place> = Deque(),  // each path that it didn't go down for its name
  visits: Visits = Visits(),
}

pub fn Walk.add_root(edit self, root: Root, labeler: Labeler, edit lister: Lister) {
  var waiting = Deque.of(labeler.places_of(root))
  while waiting.pop_front() is some(place) {
    if not @visits.add(place) { continue }
    listing = lister.list(place) else continue
    @add_frames(place, listing.frames, labeler)
    @add_folders(place, listing.folders, labeler, edit waiting)
    @count_skipped(listing.folders)
    @count_skipped(listing.links_up)
    if not @names_to_skip.is_empty() { @visits.remember(place, listing) }
  }
}

fn Walk.add_frames(edit self, place: Place, frames: [Entry], labeler: Labeler) {
  // No frame is lost, whatever its name.
  claim every frame in frames { @files.has(frame.id) }

  for frame in frames {
    path = labeler.sighting(place, frame)
    if edit @files.get(frame.id) is some(paths) {
      paths.push(path)
    } else {
      @files[frame.id] = [path]
    }
  }
}

fn Walk.add_folders(
  edit self,
  place: Place,
  folders: [Entry],
  labeler: Labeler,
  edit waiting: Deque<Place>,
) {
  // The survey never goes on through a name to skip, unless that's a folder that was given.
  claim waiting.size >= old waiting.size
  claim every at in 0..(old waiting.size) { waiting[at] == (old waiting)[at] }
  claim every at in (old waiting.size)..waiting.size {
    any folder in folders {
      waiting[at].id == folder.id
        and waiting[at].path == place.path_to(folder.name)
        and (not is_named(folder, @names_to_skip) or (@given.has(folder.id) and not folder.is_link))
    }
  }

  // It goes into each subfolder of another name, and the rest are kept to be searched for logs.
  claim every folder in folders { @is_queued(folder, place, waiting) }
  claim waiting.size + @stopped_at.size
    == old waiting.size
      + old @stopped_at.size
      + folders.count(each => not place.ancestors.has(each.id))

  for at, folder in folders {
    invariant every each in folders[..at] { @is_queued(each, place, waiting) }

    if place.ancestors.has(folder.id) { continue }
    inner = labeler.place_below(place, folder)

    // A link is skipped wherever it leads.
    if @has_name_to_skip(folder) and (folder.is_link or not @given.has(folder.id)) {
      @stopped_at.push_back(inner)
    } else {
      waiting.push_back(inner)
    }
  }
}

fn Walk.count_skipped(edit self, folders: [Entry]) {
  // No other name is counted as skipped.
  claim every id in @skipped {
    (old @skipped).has(id)
      or any folder in folders { folder.id == id and is_named(folder, @names_to_skip) }
  }

  for folder in folders {
    if @has_name_to_skip(folder) and not @given.has(folder.id) { @skipped.add(folder.id) }
  }
}

fn Walk.has_name_to_skip(self, folder: Entry) -> Bool {
  @names_to_skip.any(name => name.equals_no_case_ascii(folder.name))
}

spec fn is_named(folder: Entry, names: [Text]) -> Bool {
  any name in names { name.equals_no_case_ascii(folder.name) }
}

spec fn Walk.is_queued(self, folder: Entry, place: Place, waiting: Deque<Place>) -> Bool {
  place.ancestors.has(folder.id)
    or is_among(folder, place, waiting)
    or (is_named(folder, @names_to_skip) and is_among(folder, place, @stopped_at))
}
