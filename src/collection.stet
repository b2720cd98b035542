// The frames of a collection, with one entry for each file however many paths lead to it.
import ./frames { Dark, FileId, Flat, Light }
import ./identify { Problem, Sighting }

pub data SetAside { path: Text, problem: Problem }

pub data Collection {
  lights: List<Light> = [],
  darks: List<Dark> = [],
  flats: List<Flat> = [],
  set_aside: List<SetAside> = [],
  left_out: Int = 0,
}

pub type Sightings = List<Sighting> where it.size > 0

pub fn Collection.of(files: Map<FileId, Sightings>) -> Collection {
  // No file is listed twice, however many paths lead to it.
  claim every file: FileId { result.count_of(file) <= 1 }

  // Every file is accounted for.
  claim result.lights.size
      + result.darks.size
      + result.flats.size
      + result.set_aside.size
      + result.left_out
    == files.size

  var collection = Collection {}
  for id, sightings in files {
    invariant every file: FileId {
      collection.count_of(file) <= if _rest.has(file) { 0 } else { 1 }
    }

    match identify.identify(id, sightings) {
      :light(light) => collection.lights.push(light)
      :dark(dark) => collection.darks.push(dark)
      :flat(flat) => collection.flats.push(flat)
      :left_out => collection.left_out += 1
      :set_aside(problem) =>
        collection.set_aside.push(SetAside { path: sightings[0].path, problem })
    }
  }

  collection
}

spec fn Collection.count_of(self, file: FileId) -> Int {
  @lights.count(light => light.id == file)
    + @darks.count(dark => dark.id == file)
    + @flats.count(flat => flat.id == file)
}
