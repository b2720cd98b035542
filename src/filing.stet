// The rules for what a file is, in the terms that identify's claims use. They call none of its
// code, so a slip there can't change them.
import ./capture { Settings }
import ./facts { Fact, Kind, Topic, are_at_odds, is_on, is_setting, may_both_hold, speaks_of }
import ./identify { Problem, Sighting, Verdict }
import ./stamps { Stamp }

// Nothing on the path is marked as processed or rejected, above a link or below it.
pub spec fn is_raw(path: Sighting) -> Bool {
  not path.name.has(:processed)
    and not path.folder.has(:processed)
    and not path.hints.has(:processed)
}

// The file really lives at a path that isn't marked as processed or rejected.
pub spec fn is_raw_file(paths: [Sighting]) -> Bool {
  any path in paths { is_raw(path) and path.is_home }
}

pub spec fn name_contradicts_folder(path: Sighting, topic: Topic) -> Bool {
  (topic is :kind | :target | :exposure | :temperature | :filter | :date or is_setting(topic))
    and are_at_odds(path.name, path.folder, topic)
}

pub spec fn is_rightly_filed(path: Sighting) -> Bool {
  path.is_home and every topic: Topic { not name_contradicts_folder(path, topic) }
}

pub spec fn rules_out_light(reading: [Fact]) -> Bool {
  speaks_of(reading, :kind) and not reading.has(:kind(:light))
}

// A file with a home may be lent to another target, and to another night if it's no light.
pub spec fn may_be_lent(paths: [Sighting], topic: Topic) -> Bool {
  is_no_light = any path in paths {
    is_raw(path) and (rules_out_light(path.name) or rules_out_light(path.folder))
  }

  (any path in paths { is_raw(path) and is_rightly_filed(path) })
    and (topic is :target or (topic is :date and is_no_light))
}

pub spec fn is_misfiled(paths: [Sighting], topic: Topic) -> Bool {
  not may_be_lent(paths, topic)
    and any path in paths { is_raw(path) and name_contradicts_folder(path, topic) }
}

pub spec fn shows_both_readings(problem: Problem, paths: [Sighting]) -> Bool {
  problem is :contradiction(topic, a, b) and any path in paths {
    name_contradicts_folder(path, topic)
      and (a.path == path.path and a.source is :name and a.reading == path.name)
      and (b.path == path.path and b.source is :folder and b.reading == path.folder)
  }
}

// The verdict is a frame, whose pairing depends on this topic.
pub spec fn depends_on(verdict: Verdict, topic: Topic) -> Bool {
  match verdict {
    :light(_) => topic is :kind | :exposure | :temperature | :filter | :date or is_setting(topic)
    :dark(_) => topic is :kind | :exposure | :temperature | :date or is_setting(topic)
    :flat(_) => topic is :kind | :filter | :date | :camera | :binning
    :left_out | :set_aside(_) => false
  }
}

// The verdict is a frame that has exactly this value.
pub spec fn has_value(verdict: Verdict, fact: Fact) -> Bool {
  match (verdict, fact) {
    (:light(_), :kind(:light)) | (:dark(_), :kind(:dark)) | (:flat(_), :kind(:flat)) => true
    (:light(light), :exposure(exposure)) => light.exposure == exposure
    (:light(light), :temperature(temperature)) => light.temperature == temperature
    (:light(light), :filter(filter)) => light.filter == filter
    (:light(light), :date(stamp)) => light.taken == stamp
    (:dark(dark), :exposure(exposure)) => dark.exposure == exposure
    (:dark(dark), :temperature(temperature)) => dark.temperature == temperature
    (:dark(dark), :date(stamp)) => dark.taken == stamp
    (:flat(flat), :filter(filter)) => flat.filter == filter
    (:flat(flat), :date(stamp)) => flat.taken == stamp
    else => settings_of(verdict).states(fact)
  }
}

pub spec fn settings_of(verdict: Verdict) -> Settings {
  match verdict {
    :light(light) => light.settings
    :dark(dark) => dark.settings
    :flat(flat) => flat.settings
    :left_out | :set_aside(_) => Settings {}
  }
}

// What a frame is taken for if nothing says: a light, with no filter or settings, or a dark with no
// date.
pub spec fn has_default(verdict: Verdict, topic: Topic) -> Bool {
  match (verdict, topic) {
    (:light(_), :kind) => true
    (:light(light), :filter) => light.filter is none
    (:flat(flat), :filter) => flat.filter is none
    (:dark(dark), :date) => dark.taken is none
    (_, :camera) => settings_of(verdict).camera is none
    (_, :gain) => settings_of(verdict).gain is none
    (_, :offset) => settings_of(verdict).offset is none
    (_, :binning) => settings_of(verdict).binning is none
    else => false
  }
}

// On this topic, the path's folder describes a project that borrows the file.
pub spec fn is_loan(path: Sighting, paths: [Sighting], topic: Topic) -> Bool {
  may_be_lent(paths, topic) and (not path.is_home or name_contradicts_folder(path, topic))
}

pub spec fn allows(reading: [Fact], fact: Fact, topic: Topic) -> Bool {
  not speaks_of(reading, topic) or any other in reading { may_both_hold(fact, other) }
}

pub spec fn is_named(paths: [Sighting], topic: Topic) -> Bool {
  any path in paths { is_raw(path) and speaks_of(path.name, topic) }
}

pub spec fn is_unmentioned(paths: [Sighting], topic: Topic) -> Bool {
  not is_named(paths, topic) and not any path in paths {
    is_raw(path) and (speaks_of(path.folder, topic) or speaks_of(path.hints, topic))
  }
}

// The fact is in one of the file's names. If they leave the topic open, it's in one of its folders.
pub spec fn is_given(paths: [Sighting], fact: Fact, topic: Topic) -> Bool {
  is_on(fact, topic)
    and if is_named(paths, topic) {
      any path in paths { is_raw(path) and path.name.has(fact) }
    } else {
      any path in paths {
        is_raw(path) and (path.folder.has(fact) or path.hints.has(fact))
      }
    }
}

// No name says otherwise, and nor does any folder but a borrower's.
pub spec fn is_undisputed(paths: [Sighting], fact: Fact, topic: Topic) -> Bool {
  every path in paths {
    if is_raw(path) {
      allows(path.name, fact, topic)
        and (allows(path.folder, fact, topic) or is_loan(path, paths, topic))
    }
  }
}

// A dark whose folders disagree on its date may be left undated.
pub spec fn is_read_rightly(verdict: Verdict, paths: [Sighting], topic: Topic) -> Bool {
  if is_unmentioned(paths, topic) { return has_default(verdict, topic) }
  if topic is :date and has_default(verdict, topic) { return not is_named(paths, topic) }
  if topic is :date and verdict is :flat(flat) {
    return is_home_date(paths, flat.taken) and is_undisputed(paths, :date(flat.taken), :date)
  }

  any fact: Fact {
    has_value(verdict, fact) and is_given(paths, fact, topic) and is_undisputed(paths, fact, topic)
  }
}

// One of the file's names says so, or a folder that isn't a borrower's.
pub spec fn is_stated(paths: [Sighting], fact: Fact, topic: Topic) -> Bool {
  is_on(fact, topic) and any path in paths {
    is_raw(path)
      and (path.name.has(fact) or (path.folder.has(fact) and not is_loan(path, paths, topic)))
  }
}

pub spec fn is_known(paths: [Sighting], topic: Topic) -> Bool {
  any fact: Fact { is_stated(paths, fact, topic) }
}

// The file really lives at this path, and its name or its folder there gives a date.
pub spec fn is_dated_at_home(path: Sighting) -> Bool {
  is_raw(path) and path.is_home and (speaks_of(path.name, :date) or speaks_of(path.folder, :date))
}

// The reading that a path takes its date from.
pub spec fn dating(path: Sighting) -> [Fact] {
  if speaks_of(path.name, :date) { path.name } else { path.folder }
}

// The stamp is in a name where the file really lives. If those give no date, it's in a folder
// there.
pub spec fn is_home_date(paths: [Sighting], stamp: Stamp) -> Bool {
  if (any path in paths { is_dated_at_home(path) and speaks_of(path.name, :date) }) {
    any path in paths { is_dated_at_home(path) and path.name.has(:date(stamp)) }
  } else {
    any path in paths { is_dated_at_home(path) and path.folder.has(:date(stamp)) }
  }
}

pub spec fn is_clear(paths: [Sighting], topic: Topic) -> Bool {
  is_known(paths, topic) and every a: Fact {
    every b: Fact {
      may_both_hold(a, b) or not (is_stated(paths, a, topic) and is_stated(paths, b, topic))
    }
  }
}

pub spec fn is_needed(kind: Kind, topic: Topic) -> Bool {
  match kind {
    :light => topic is :exposure | :temperature | :date
    :dark => topic is :exposure | :temperature
    :flat => topic is :date
    :bias | :flat_dark => false
  }
}

// The paths state all that a frame of this kind needs, and nothing that's at odds or impossible.
pub spec fn is_sound(paths: [Sighting], kind: Kind) -> Bool {
  is_implied = kind is :light and is_unmentioned(paths, :kind) and is_known(paths, :target)
  is_raw_file(paths)
    and (is_stated(paths, :kind(kind), :kind) or is_implied)
    and not is_known(paths, :impossible)
    and (kind is not :flat or any path in paths { is_dated_at_home(path) })
    and (every topic: Topic { not is_misfiled(paths, topic) })
    and (every topic: Topic {
      not (topic is :kind | :exposure | :temperature | :filter | :date or is_setting(topic))
        or is_clear(paths, topic)
        or (is_unmentioned(paths, topic) and not is_needed(kind, topic))
    })
}

pub spec fn is_taken_for(verdict: Verdict, kind: Kind) -> Bool {
  if kind is :bias | :flat_dark { verdict is :left_out } else { has_value(verdict, :kind(kind)) }
}
