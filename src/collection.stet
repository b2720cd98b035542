// The frames of a collection, with one entry for each file however many paths lead to it.
import ./frames { Dark, FileId, Flat, Light }
import ./identify { Problem, Sighting }

pub data SetAside { path: Text, problem: Problem }

pub data Collection {
  lights: List<Light> = [],
  darks: List<Dark> = [],
  flats: List<Flat> = [],
  set_aside: List<SetAside> = [],
  left_out: Int = 0,
}

pub type Sightings = List<Sighting> where it.size > 0

pub fn Collection.of(files: Map<FileId, Sightings>) -> Collection {
  var collection = Collection {}
  for id, sightings in files {
    match identify.identify(id, sightings) {
      :light(light) => collection.lights.push(light)
      :dark(dark) => collection.darks.push(dark)
      :flat(flat) => collection.flats.push(flat)
      :left_out => collection.left_out += 1
      :set_aside(problem) =>
        collection.set_aside.push(SetAside { path: sightings[0].path, problem })
    }
  }

  collection
}
