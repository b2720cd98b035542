// Where one symbolic link says that its frame lives. That's the real path that it leads to, unless
// a store hides the frame under another name, and leaves a link where the owner filed it.
import ./disk { RealPath, spelled }
import ./identify { Sighting }
import ./places { Labeler }

pub type Standing =
  | hard_link    // the file itself is there
  | stand_in     // it counts as an ordinary file would, though it's no hard link
  | last_resort  // it counts only if the frame has no other home

pub data Home { path: RealPath, standing: Standing }

// A flat lives at `flat_home` instead, if there is one.
pub data Lead { home: Home, flat_home: Home? = none }

pub fn follow(path: Str, labeler: Labeler) -> Lead {
  real = disk.real_names(path)
  if annexed_home(path, real) is some(home) { return Lead { home } }

  file = Home { path: real, standing: :hard_link }
  link = link_into_store(path, file.path, labeler) else return Lead { home: file }

  // No link may change the date that a store gives a flat.
  Lead {
    home: Home { path: link, standing: :last_resort },
    flat_home: if is_dated(labeler.sighting_at(file.path)) { file } else { none },
  }
}

fn link_into_store(path: Str, real: [Text], labeler: Labeler) -> RealPath? {
  if not labeler.scope.names_past_parting(real).any(name => disk.is_hidden(name)) { return none }
  link = try disk.last_link(path)
  if link.last() == real.last() { none } else { link }
}

// A mistyped date counts too, or a link would get to replace it.
fn is_dated(home: Sighting) -> Bool {
  (home.name + home.folder).any(fact => fact is :date(_) | :impossible(_))
}

// If git-annex keeps the frame at `real`, it lives at the link that leads straight there.
fn annexed_home(path: Str, real: [Text]) -> Home? {
  if is_in_annex(spelled(real)) {
    link = disk.last_link(path) else return Home { path: real, standing: :last_resort }
    return Home { path: link, standing: :stand_in }
  }

  // If .git is itself a link, as in a submodule, only the frame's link names the annex. Few links
  // need reading for that, since each annexed file is in a folder of the same name.
  if real.get(real.size - 2) != real.last() { return none }
  link = try disk.last_link(path)
  if not is_in_annex(disk.link_target(spelled(link))) { return none }
  Home { path: link, standing: :stand_in }
}

fn is_in_annex(path: Str) -> Bool { "/{path}".contains("/.git/annex/") }

// What a home's path says of its frame, which inside an annex is nothing.
pub fn read_home(real: [Text], labeler: Labeler) -> Sighting {
  home = labeler.sighting_at(real)
  if is_in_annex(home.path) { Sighting { path: home.path, name: [], folder: [] } } else { home }
}
