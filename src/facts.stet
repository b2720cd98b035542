// What a file's name or its folders say about a frame, and when two such readings contradict.
import ./stamps { Stamp }

pub type Seconds = Decimal(6)
pub type Degrees = Decimal(2)

pub type Exposure = Seconds where 0 <= it <= 86_400
pub type Temperature = Degrees where -100 <= it <= 100

pub type Level = u32 where it <= 999_999

// ISO 100 isn't gain 100.
pub type Gain = plain(Level) | iso(Level)

pub type Kind = light | dark | flat | bias | flat_dark

pub type Fact =
  | kind(Kind)
  | exposure(Exposure)
  | temperature(Temperature)
  | filter(Text)
  | date(Stamp)
  | camera(Text)
  | gain(Gain)
  | offset(Level)
  | binning(Level)
  | target(Text)      // a catalog number, such as M31
  | title(Text)       // other words, which may be a target's common name
  | processed         // a stack, a calibrated copy or a reject
  | impossible(Text)  // such as February 30

pub type Topic =
  | kind
  | exposure
  | temperature
  | filter
  | date
  | camera
  | gain
  | offset
  | binning
  | target
  | title
  | processed
  | impossible

// A reading may have several facts on one topic, as the folder Ha+OIII does.
pub type Reading = List<Fact>

pub fn Fact.topic(self) -> Topic {
  claim every topic: Topic { (result == topic) == is_on(self, topic) }

  match self {
    :kind(_) => :kind
    :exposure(_) => :exposure
    :temperature(_) => :temperature
    :filter(_) => :filter
    :date(_) => :date
    :camera(_) => :camera
    :gain(_) => :gain
    :offset(_) => :offset
    :binning(_) => :binning
    :target(_) => :target
    :title(_) => :title
    :processed => :processed
    :impossible(_) => :impossible
  }
}

pub fn exposure_text(exposure: Exposure) -> Text { "{exposure.text().without_trailing_zeros()}s" }

pub fn degrees_text(degrees: Degrees) -> Text { "{degrees.text().without_trailing_zeros()}C" }

pub Fact is Shown {
  fn text(self) -> Text {
    match self {
      :kind(:flat_dark) => "flat dark"
      :kind(kind) => kind.name
      :exposure(exposure) => exposure_text(exposure)
      :temperature(temperature) => degrees_text(temperature)
      :date(stamp) => "{stamp}"
      :gain(:plain(level)) => "gain {level}"
      :gain(:iso(level)) => "ISO {level}"
      :offset(level) => "offset {level}"
      :binning(level) => "bin {level}"
      :filter(text) | :camera(text) | :target(text) | :title(text) | :impossible(text) => text
      :processed => "processed"
    }
  }
}

// A folder is named for the cooler's setting, and a file for what the sensor measured.
const cooler_drift: Degrees = 1

pub fn Fact.agrees_with(self, other: Fact) -> Bool {
  claim result == may_both_hold(self, other)

  if self is :temperature(a) and other is :temperature(b) {
    return a - b <= cooler_drift and b - a <= cooler_drift
  }

  if self is :date(a) and other is :date(b) { return a.agrees_with(b) }
  self == other
}

pub fn mentions(reading: [Fact], topic: Topic) -> Bool {
  claim result == speaks_of(reading, topic)

  reading.any(fact => fact.topic() == topic)
}

pub fn contradict(a: [Fact], b: [Fact], topic: Topic) -> Bool {
  claim result == are_at_odds(a, b, topic)

  mentions(a, topic)
    and mentions(b, topic)
    and not a.any(fact => fact.topic() == topic and b.any(other => fact.agrees_with(other)))
}

// The reading of a folder whose name says `inner`, inside folders that say `outer`. On each topic
// the nearest folder wins.
pub fn inherit(outer: [Fact], inner: [Fact]) -> Reading {
  claim every fact in inner { result.has(fact) }
  claim every fact in result { inner.has(fact) or outer.has(fact) }

  // No frame that may be in the folder loses a fact that it's paired or totaled by.
  claim every fact in outer {
    every kind: Kind {
      every topic: Topic {
        if may_hold(inner, kind) and is_on(fact, topic) and matters_to(kind, topic) {
          result.has(fact) or speaks_of(inner, topic)
        }
      }
    }
  }

  inherited(outer, inner) + inner
}

// The part of `outer` that still applies inside such a folder.
pub fn inherited(outer: [Fact], inner: [Fact]) -> Reading {
  outer.filter(fact => is_inherited(fact.topic(), inner))
}

// In M31/Ha/300s/flats, the filter is the flats' too, but the target and the exposure aren't. A
// folder of several kinds inherits whatever any of them would.
fn is_inherited(topic: Topic, inner: [Fact]) -> Bool {
  if topic is :processed { return true }
  if mentions(inner, topic) { return false }
  not mentions(inner, :kind)
    or inner.has(:kind(:light))
    or (inner.has(:kind(:dark)) and topic is not :filter | :target | :title)
    or (inner.has(:kind(:flat))
      and topic is not :exposure | :temperature | :gain | :offset | :target | :title)
}

// The terms that claims use. They call none of the code above, so a slip there can't change them.

pub spec fn is_on(fact: Fact, topic: Topic) -> Bool {
  match topic {
    :kind => fact is :kind(_)
    :exposure => fact is :exposure(_)
    :temperature => fact is :temperature(_)
    :filter => fact is :filter(_)
    :date => fact is :date(_)
    :camera => fact is :camera(_)
    :gain => fact is :gain(_)
    :offset => fact is :offset(_)
    :binning => fact is :binning(_)
    :target => fact is :target(_)
    :title => fact is :title(_)
    :processed => fact is :processed
    :impossible => fact is :impossible(_)
  }
}

pub spec fn is_setting(topic: Topic) -> Bool { topic is :camera | :gain | :offset | :binning }

pub spec fn speaks_of(reading: [Fact], topic: Topic) -> Bool {
  any fact in reading { is_on(fact, topic) }
}

pub spec fn may_hold(folder: [Fact], kind: Kind) -> Bool {
  folder.has(:kind(kind)) or not speaks_of(folder, :kind)
}

pub spec fn matters_to(kind: Kind, topic: Topic) -> Bool {
  match kind {
    :light => true
    :dark =>
      topic is :exposure | :temperature | :date | :camera | :gain | :offset | :binning | :processed
    :flat => topic is :filter | :date | :camera | :binning | :processed
    :bias | :flat_dark => false
  }
}

// Temperatures are in hundredths of a degree.
pub spec fn may_both_hold(a: Fact, b: Fact) -> Bool {
  match (a, b) {
    (:temperature(x), :temperature(y)) => -100 <= x.units - y.units <= 100
    (:date(x), :date(y)) => stamps.may_be_same_time(x, y)
    else => a == b
  }
}

// Both readings speak of the topic, and they have nothing on it in common.
pub spec fn are_at_odds(a: [Fact], b: [Fact], topic: Topic) -> Bool {
  speaks_of(a, topic) and speaks_of(b, topic) and every x in a {
    every y in b { not (is_on(x, topic) and may_both_hold(x, y)) }
  }
}
