// The camera, gain, offset and binning that a frame was captured with.
import ./facts { Fact, Gain, Level, Topic }

// No frame has to state any of them.
pub data Settings {
  camera: Text? = none,
  gain: Gain? = none,
  offset: Level? = none,
  binning: Level? = none,
}

pub fn Settings.for_flats(self) -> Settings { Settings { camera: @camera, binning: @binning } }

// A setting that only one of them states is no obstacle.
pub fn Settings.agree_with(self, other: Settings) -> Bool {
  claim result == not clash_for_darks(self, other)

  not (differ(@camera, other.camera)
    or differ(@gain, other.gain)
    or differ(@offset, other.offset)
    or differ(@binning, other.binning))
}

fn differ<T: Equal>(a: T?, b: T?) -> Bool { a is not none and b is not none and a != b }

// How many of a light's settings these leave out.
pub fn Settings.count_unstated(self, light: Settings) -> Int {
  [
    @camera is none and light.camera is not none,
    @gain is none and light.gain is not none,
    @offset is none and light.offset is not none,
    @binning is none and light.binning is not none,
  ].count(is_unstated => is_unstated)
}

// These state each of the light's settings too.
pub fn Settings.cover(self, light: Settings) -> Bool {
  claim result == covers_for_darks(self, light)

  @agree_with(light) and @count_unstated(light) == 0
}

// The settings that just one of them states.
pub fn Settings.unchecked(self, other: Settings) -> List<Topic> {
  var topics = List<Topic>()
  if (@camera is none) != (other.camera is none) { topics.push(:camera) }
  if (@gain is none) != (other.gain is none) { topics.push(:gain) }
  if (@offset is none) != (other.offset is none) { topics.push(:offset) }
  if (@binning is none) != (other.binning is none) { topics.push(:binning) }
  topics
}

// Such as " (2600MM, gain 100)", or empty if none is stated. Ties are broken by this text too.
pub fn Settings.suffix(self) -> Text {
  var stated = List<Fact>()
  if @camera is some(name) { stated.push(:camera(name)) }
  if @gain is some(gain) { stated.push(:gain(gain)) }
  if @offset is some(level) { stated.push(:offset(level)) }
  if @binning is some(level) { stated.push(:binning(level)) }
  if stated.is_empty() { "" } else { " ({stated.map(fact => "{fact}").join(", ")})" }
}

// The terms that claims use. They call none of the code, so a slip there can't change them.

pub spec fn Settings.states(self, fact: Fact) -> Bool {
  match fact {
    :camera(name) => @camera == name
    :gain(gain) => @gain == gain
    :offset(level) => @offset == level
    :binning(level) => @binning == level
    else => false
  }
}

// Both state a setting that matters for flats, and they differ on it.
pub spec fn clash_for_flats(a: Settings, b: Settings) -> Bool {
  (a.camera is some(name) and b.camera is some(other_name) and name != other_name)
    or (a.binning is some(level) and b.binning is some(other_level) and level != other_level)
}

pub spec fn clash_for_darks(a: Settings, b: Settings) -> Bool {
  clash_for_flats(a, b)
    or (a.gain is some(gain) and b.gain is some(other_gain) and gain != other_gain)
    or (a.offset is some(level) and b.offset is some(other_level) and level != other_level)
}

// The set states each of the light's settings that matters for flats.
pub spec fn covers_for_flats(set: Settings, light: Settings) -> Bool {
  (light.camera is none or set.camera == light.camera)
    and (light.binning is none or set.binning == light.binning)
}

pub spec fn covers_for_darks(set: Settings, light: Settings) -> Bool {
  covers_for_flats(set, light)
    and (light.gain is none or set.gain == light.gain)
    and (light.offset is none or set.offset == light.offset)
}
