// What each path to a folder or a frame says of it.
import ./disk { spelled }
import ./facts { Reading }
import ./frames { FileId }
import ./identify { Sighting }
import ./listings { Entry }
import ./names { CustomWords }
import ./roots { Root }
import ./scope { Scope }

// A folder by one of its paths, and what that path says of the files in it.
pub data Place {
  path: Text,
  id: FileId,
  reading: Reading,
  hints: Reading = [],
  is_link: Bool = false,  // there's a symbolic link on the way
  ancestors: List<FileId> = [],
}

// Reads the name of the next folder down.
fn Place.read_down(edit self, inner: Reading, is_link: Bool) {
  if is_link {
    // M31/Ha/flats may link to the flats of every filter, so what's above a link is only a hint.
    @hints = facts.inherited(@hints + @reading, inner)
    @reading = inner
    @is_link = true
  } else {
    @hints = facts.inherited(@hints, inner)
    @reading = facts.inherit(@reading, inner)
  }
}

pub fn Place.path_to(self, name: Str) -> Text { "{@path.trim_suffix("/")}/{name}" }

// One of `places` is this folder, by its path from `above`.
pub spec fn is_among(folder: Entry, above: Place, places: Deque<Place>) -> Bool {
  any at in 0..places.size {
    places[at].id == folder.id and places[at].path == above.path_to(folder.name)
  }
}

// Reads the names on the paths of one survey.
pub type Labeler {
  pub readonly scope: Scope,
  words: CustomWords,
  root_readings: Map<FileId, Reading>,
}

pub fn Labeler.of(roots: [Root], words: CustomWords) -> Labeler {
  scope = Scope.of(roots.map(root => root.descent()))
  root_readings = Map.of(roots, root => (root.id, scope.read_folders(root.real, words)))
  Labeler { scope, words, root_readings }
}

// The places that a walk of this folder starts from.
pub fn Labeler.places_of(self, root: Root) -> List<Place> {
  real = Place { path: root.given, id: root.id, reading: @root_readings[root.id] }
  var given = Place { ..real, reading: [] }
  for step in root.written() {
    given.read_down(names.read_folder(step.name, @words), disk.is_symlink(step.path))
  }

  // A folder that's given through a link is read both ways, unless its real path says it all. One
  // that's marked as processed says nothing of the links inside it.
  says_more = (given.hints + given.reading).any(fact => not real.reading.has(fact))
    or (real.reading.has(:processed) and not root.is_absolute())
  if given.is_link and says_more { return [given, Place { ..real, path: spelled(root.real) }] }
  [real]
}

pub fn Labeler.place_below(self, place: Place, folder: Entry) -> Place {
  claim result.id == folder.id and result.path == place.path_to(folder.name)

  path = place.path_to(folder.name)
  var inner = Place { ..place, path, id: folder.id, ancestors: place.ancestors + [place.id] }
  inner.read_down(names.read_folder(folder.name, @words), folder.is_link)

  // A folder that's given too may have been given by a path with more names.
  if not inner.is_link and @root_readings.get(folder.id) is some(reading) {
    inner.reading = reading
  }

  inner
}

pub fn Labeler.sighting(self, place: Place, frame: Entry) -> Sighting {
  Sighting {
    path: place.path_to(frame.name),
    name: @read_file(frame.name),
    folder: place.reading,
    hints: place.hints,
    is_home: not (frame.is_link or place.is_link),
  }
}

// Reads a frame's path that no walk came down.
pub fn Labeler.sighting_at(self, real: [Text]) -> Sighting {
  Sighting {
    path: spelled(real),
    name: @read_file(real[real.size - 1]),
    folder: @scope.read_folders(real[..real.size - 1], @words),
  }
}

fn Labeler.read_file(self, name: Str) -> Reading {
  names.read_name(names.frame_stem(name) else name, @words)
}
