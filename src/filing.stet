// The rules for what a file is, in the terms that identify's claims use. They call none of its
// code, so a slip there can't change them.
import ./facts { Fact, Topic, are_at_odds, speaks_of }
import ./identify { Problem, Sighting }

pub spec fn is_raw(path: Sighting) -> Bool {
  not path.name.has(:processed) and not path.folder.has(:processed)
}

// The file really lives at a path that isn't marked as processed or rejected.
pub spec fn is_raw_file(paths: [Sighting]) -> Bool {
  any path in paths { is_raw(path) and not path.is_link }
}

pub spec fn name_contradicts_folder(path: Sighting, topic: Topic) -> Bool {
  topic is :kind | :target | :exposure | :temperature | :filter | :date
    and are_at_odds(path.name, path.folder, topic)
}

pub spec fn is_home(path: Sighting) -> Bool {
  not path.is_link and every topic: Topic { not name_contradicts_folder(path, topic) }
}

pub spec fn rules_out_light(reading: [Fact]) -> Bool {
  speaks_of(reading, :kind) and not reading.has(:kind(:light))
}

// A file with a home may be lent to another target, and to another night if it's no light.
pub spec fn may_be_lent(paths: [Sighting], topic: Topic) -> Bool {
  is_no_light = any path in paths {
    is_raw(path) and (rules_out_light(path.name) or rules_out_light(path.folder))
  }

  (any path in paths { is_raw(path) and is_home(path) })
    and (topic is :target or (topic is :date and is_no_light))
}

pub spec fn is_misfiled(paths: [Sighting], topic: Topic) -> Bool {
  not may_be_lent(paths, topic)
    and any path in paths { is_raw(path) and name_contradicts_folder(path, topic) }
}

pub spec fn shows_both_readings(problem: Problem, paths: [Sighting]) -> Bool {
  problem is :contradiction(topic, a, b) and any path in paths {
    name_contradicts_folder(path, topic)
      and (a.path == path.path and a.source is :name and a.reading == path.name)
      and (b.path == path.path and b.source is :folder and b.reading == path.folder)
  }
}
