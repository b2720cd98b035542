// Finds where a frame lives, which is called its home, if a walk only came there by symbolic links.
import ./disk { RealPath }
import ./facts { Kind }
import ./identify { Sighting }
import ./places { Labeler }
import ./stores { Home }

// The homes that a frame's links lead to, other than those that the walk saw.
pub type Homes {
  usual: List<RealPath> = [],
  if_flat: List<RealPath>? = none,  // only if a store dates the frame
}

// Following a link is slow, so this stops once all of the file's hard links are known.
pub fn Homes.of(paths: [Sighting], labeler: Labeler) -> Homes {
  link = paths.first_where(each => not each.is_home) else return Homes {}
  most = if paths.size == 1 { 1 } else { disk.count_hard_links(link.path) }
  unknown = most - paths.count(each => each.is_home)
  if unknown <= 0 { return Homes {} }

  walked = paths.filter(each => each.is_home).map(each => disk.real_names(each.path))
  var usual = Tally { unknown }, if_flat: Tally? = none
  for each in paths {
    if each.is_home or usual.unknown == 0 { continue }
    lead = stores.follow(each.path, labeler)
    if lead.flat_home is not none and if_flat is none { if_flat = copy usual }
    if edit if_flat is some(tally) { tally.add(lead.flat_home else lead.home, walked) }
    usual.add(lead.home, walked)
  }

  Homes { usual: usual.homes(walked), if_flat: if_flat?.homes(walked) }
}

pub fn Homes.read_as(self, kind: Kind, labeler: Labeler) -> List<Sighting> {
  homes = if kind is :flat and @if_flat is some(dated) { dated } else { @usual }
  homes.map(real => stores.read_home(real, labeler))
}

// For a frame whose kind isn't known yet. Either its links or its homes may be the ones that say.
pub fn Homes.read(self, paths: [Sighting], labeler: Labeler) -> List<Sighting> {
  as_light = @read_as(:light, labeler)
  if @if_flat is none { return as_light }
  as_flat = @read_as(:flat, labeler)
  is_flat = [as_flat, as_light].any(homes => identify.kind_of(paths + homes) is some(:flat))
  if is_flat { as_flat } else { as_light }
}

// A link into a store is no longer a flat's home once more of its paths have shown a real one.
pub fn demote_links(edit homes: List<Sighting>, all_homes: [Sighting]) {
  for edit home in homes {
    if not all_homes.has(home) and disk.is_symlink(home.path) { home.is_home = false }
  }
}

// The new homes so far, by their standing, and how many hard links are still to be found.
data Tally {
  unknown: Int,
  hard_links: List<RealPath> = [],
  stand_ins: Set<RealPath> = Set(),
  last_resorts: Set<RealPath> = Set(),
}

fn Tally.add(edit self, take home: Home, walked: [RealPath]) {
  if @unknown == 0 { return }
  match home.standing {
    :hard_link => if not (walked.has(home.path) or @hard_links.has(home.path)) {
      @hard_links.push(home.path)
      @unknown -= 1
    }
    :stand_in => _ = @stand_ins.add(home.path)
    :last_resort => _ = @last_resorts.add(home.path)
  }
}

fn Tally.homes(take self, walked: [RealPath]) -> List<RealPath> {
  var homes = take @hard_links
  homes.append(@stand_ins.keys())
  if homes.is_empty() and walked.is_empty() { @last_resorts.keys() } else { homes }
}
