// The frames of a collection, with one entry for each file however many paths lead to it.
import ./frames { Dark, FileId, Flat, Light }
import ./identify { Problem, Sighting, Verdict }

pub data SetAside { path: Text, problem: Problem }

pub data Collection {
  lights: List<Light> = [],
  darks: List<Dark> = [],
  flats: List<Flat> = [],
  set_aside: List<SetAside> = [],
  left_out: Int = 0,
}

pub type Sightings = List<Sighting> where it.size > 0

pub fn Collection.of(files: Map<FileId, Sightings>) -> Collection {
  // No file is listed twice, however many paths lead to it.
  claim every file: FileId { result.count_of(file) <= 1 }

  // Every file is accounted for.
  claim result.lights.size
      + result.darks.size
      + result.flats.size
      + result.set_aside.size
      + result.left_out
    == files.size

  // Each is listed as what it was found to be, and one that's set aside is never used.
  claim every id, sightings in files {
    result.lists(id, sightings[0].path, identify.identify(id, sightings))
  }

  var collection = Collection {}
  for id, sightings in files {
    invariant every file: FileId {
      collection.count_of(file) <= if _rest.has(file) { 0 } else { 1 }
    }

    invariant every file, paths in files {
      _rest.has(file) or collection.lists(file, paths[0].path, identify.identify(file, paths))
    }

    match identify.identify(id, sightings) {
      :light(light) => collection.lights.push(light)
      :dark(dark) => collection.darks.push(dark)
      :flat(flat) => collection.flats.push(flat)
      :left_out => collection.left_out += 1
      :set_aside(problem) =>
        collection.set_aside.push(SetAside { path: sightings[0].path, problem })
    }
  }

  collection
}

spec fn Collection.count_of(self, file: FileId) -> Int {
  @lights.count(light => light.id == file)
    + @darks.count(dark => dark.id == file)
    + @flats.count(flat => flat.id == file)
}

spec fn Collection.lists(self, file: FileId, path: Str, verdict: Verdict) -> Bool {
  match verdict {
    :light(light) => @lights.has(light)
    :dark(dark) => @darks.has(dark)
    :flat(flat) => @flats.has(flat)
    :left_out => @count_of(file) == 0
    :set_aside(problem) => @count_of(file) == 0
      and any each in @set_aside { each.path == path and each.problem == problem }
  }
}
