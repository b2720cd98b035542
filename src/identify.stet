// Decides what one file is, from the names and folders of all the paths that lead to it.
part proofs/identify

import ./capture { Settings }
import ./facts { Fact, Reading, Topic, contradict, mentions }
import ./filing
import ./frames { Dark, FileId, Flat, Light }
import ./stamps

// One path to a file.
pub data Sighting {
  path: Text,
  name: Reading,
  folder: Reading,
  hints: Reading = [],  // what the folders above a linked folder say, which only fills gaps

  // The file lives here. Either there's no symbolic link on the way, or this is the link that a
  // store left in the file's place.
  is_home: Bool = true,

  // Its name is weighed along with the homes' names, before any link's, even if it's no home.
  goes_first: Bool = false,
}

pub type Source = name | folder
pub data Statement { path: Text, source: Source, reading: Reading }

// Why a file is set aside.
pub type Problem =
  | contradiction(Topic, Statement, Statement)
  | ambiguous(Topic, Statement)
  | impossible(Text)
  | unstated(Topic)

pub type Verdict =
  | light(Light)
  | dark(Dark)
  | flat(Flat)
  | left_out  // a bias frame, a flat's dark or a processed picture
  | set_aside(Problem)

// Common names can't be compared, since Andromeda is also M31.
const compared_topics: [Topic; 10] = [
  :kind,
  :target,
  :exposure,
  :temperature,
  :filter,
  :date,
  :camera,
  :gain,
  :offset,
  :binning,
]

pub fn identify(id: FileId, sightings: [Sighting]) -> Verdict {
  claim is_about(result, id)

  // A raw frame whose name contradicts its folder is set aside, with both readings of one path.
  // Only a loan is excused.
  claim every topic: Topic {
    if filing.is_raw_file(sightings) and filing.is_misfiled(sightings, topic) {
      result is :set_aside(problem) and filing.shows_both_readings(problem, sightings)
    }
  }

  // A frame has the values that its name gives, or else its folders, and no path says otherwise.
  claim every topic: Topic {
    if filing.depends_on(result, topic) { filing.is_read_rightly(result, sightings, topic) }
  }

  // A sound frame is kept.
  claim every kind: facts.Kind {
    if filing.is_sound(sightings, kind) { filing.is_taken_for(result, kind) }
  }

  // A light counts for a catalog number that its name gives, or else its folders.
  claim if result is :light(light) and not filing.is_unmentioned(sightings, :target) {
    filing.is_given(sightings, :target(light.target), :target)
  }

  // A night that only borrows a dark never makes it look recent, or takes it out of its set.
  claim if result is :dark(dark) and dark.taken is not none { filing.is_known(sightings, :date) }

  // Whatever counts as a loan, a flat has just the date and time that it's given where it really
  // lives, and no dark is dated by just the folders of symbolic links.
  claim if result is :flat(flat) {
    any path in sightings {
      filing.is_dated_at_home(path) and filing.dating(path).has(:date(flat.taken))
    }
  }

  claim if result is :dark(dark) and dark.taken is not none {
    filing.is_named(sightings, :date) or any path in sightings { filing.is_dated_at_home(path) }
  }

  // Whatever counts as a loan, no light is used that's filed under another night.
  claim if result is :light(_) {
    every path in sightings {
      not (filing.is_raw(path) and filing.name_contradicts_folder(path, :date))
    }
  }

  // Stacking programs link raw frames into their working folders, and those links say nothing.
  raw = sightings.filter(sighting => not sighting.is_processed())
  if not raw.any(sighting => sighting.is_home) { return :left_out }

  loans = Loans.of(raw)
  prove every topic: Topic {
    loans.may_borrow(topic) == filing.may_be_lent(sightings, topic)
  }

  if find_misfiling(raw, loans) is some(problem) { return :set_aside(problem) }
  prove every topic: Topic { not filing.is_misfiled(sightings, topic) }

  evidence = Evidence.of(raw, loans)
  prove is_dated_at_home(raw) == any path in sightings { filing.is_dated_at_home(path) }

  verdict = describe(id, evidence, raw, loans) catch problem { :set_aside(problem) }
  proof evidence_is_faithful(evidence, sightings, raw, loans, verdict)
  proof same_clarity(evidence, sightings, raw, loans, :date)
  proof same_topics(evidence, sightings, raw, loans, :date)
  proof light_is_not_lent(verdict, sightings)
  verdict
}

// What the paths take the file for, even if it's then set aside for something else.
pub fn kind_of(sightings: [Sighting]) -> facts.Kind? {
  raw = sightings.filter(sighting => not sighting.is_processed())
  if not raw.any(sighting => sighting.is_home) { return none }
  Evidence.of(raw, Loans.of(raw)).kind() catch _ { return none }
}

// The file has a home whose folder agrees with its name.
pub fn is_rightly_filed(sightings: [Sighting]) -> Bool {
  sightings.any(sighting => not sighting.is_processed() and sighting.is_rightly_filed())
}

pub spec fn is_about(verdict: Verdict, id: FileId) -> Bool {
  match verdict {
    :light(light) => light.id == id
    :dark(dark) => dark.id == id
    :flat(flat) => flat.id == id
    :left_out | :set_aside(_) => true
  }
}

pub fn Sighting.is_processed(self) -> Bool {
  @name.has(:processed) or @folder.has(:processed) or @hints.has(:processed)
}

// The file really lives at this path, and its name and its folder agree there.
fn Sighting.is_rightly_filed(self) -> Bool {
  claim result == filing.is_rightly_filed(self)

  @is_home and not compared_topics.any(topic => contradict(@name, @folder, topic))
}

// A symbolic link tells when a dark or a flat was used, and not when it was shot.
fn Sighting.is_dated_at_home(self) -> Bool {
  @is_home and (mentions(@name, :date) or mentions(@folder, :date))
}

fn is_dated_at_home(sightings: [Sighting]) -> Bool {
  sightings.any(sighting => sighting.is_dated_at_home())
}

// What decides whether a project may borrow the file. It's the same on every path, since a
// borrower's folder needn't say what kind of frame it holds.
data Loans { is_rightly_filed: Bool, is_calibration: Bool }

fn Loans.of(sightings: [Sighting]) -> Loans {
  Loans {
    is_rightly_filed: sightings.any(sighting => sighting.is_rightly_filed()),
    is_calibration: sightings.any(sighting => {
      names_calibration(sighting.name) or names_calibration(sighting.folder)
    }),
  }
}

// The folder lights+darks doesn't.
pub fn names_calibration(reading: [Fact]) -> Bool {
  mentions(reading, :kind) and not reading.has(:kind(:light))
}

// A project may borrow a light of another target, or a dark or a flat of another night. Its folder
// then describes the project, and not the frame.
fn Loans.may_borrow(self, topic: Topic) -> Bool {
  @is_rightly_filed and (topic is :target or (topic is :date and @is_calibration))
}

fn Sighting.statement(self, source: Source) -> Statement {
  Statement { path: @path, source, reading: if source is :name { @name } else { @folder } }
}

// Finds a path on which the name contradicts the folder, other than by a loan.
fn find_misfiling(sightings: [Sighting], loans: Loans) -> Problem? {
  claim if result is some(problem) { filing.shows_both_readings(problem, sightings) }
  claim (result is none) == every sighting in sightings {
    every topic: Topic {
      loans.may_borrow(topic) or not filing.name_contradicts_folder(sighting, topic)
    }
  }

  for sighting in sightings {
    for topic in compared_topics {
      if contradict(sighting.name, sighting.folder, topic) and not loans.may_borrow(topic) {
        return :contradiction(topic, sighting.statement(:name), sighting.statement(:folder))
      }
    }
  }

  none
}

fn Sighting.is_loan(self, topic: Topic, loans: Loans) -> Bool {
  loans.may_borrow(topic) and (not @is_home or contradict(@name, @folder, topic))
}

// What the folder says of the frame itself.
fn Sighting.unborrowed(self, loans: Loans) -> Statement {
  reading = @folder.filter(fact => not @is_loan(fact.topic(), loans))
  Statement { path: @path, source: :folder, reading }
}

// What it says of a project that borrows the frame.
fn Sighting.borrowed(self, loans: Loans) -> Statement {
  reading = @hints + @folder.filter(fact => @is_loan(fact.topic(), loans))
  Statement { path: @path, source: :folder, reading }
}

// All that's said of a file, best first. `weak` counts only on topics that `firm` leaves open.
type Evidence { firm: List<Statement>, weak: List<Statement> }
  claim every i in 0..@firm.size {
    every j in 0..i { @firm[j].source is :name or @firm[i].source is :folder }
  }

fn Evidence.of(sightings: [Sighting], loans: Loans) -> Evidence {
  claim result.is_from(sightings, loans)

  ordered = sightings.sorted_by(sighting => not (sighting.is_home or sighting.goes_first))
  Evidence {
    firm: ordered.map(each => each.statement(:name)) + ordered.map(each => each.unborrowed(loans)),
    weak: ordered.map(each => each.borrowed(loans)),
  }
}

fn Evidence.statements(self, topic: Topic) -> [Statement] {
  if @firm.any(statement => mentions(statement.reading, topic)) { @firm } else { @weak }
}

fn Evidence.first(self, topic: Topic) -> Fact? {
  claim (result is none) == @is_silent(topic)
  claim if result is some(fact) { @gives(fact, topic) }

  statement = try @statements(topic).first_where(statement => mentions(statement.reading, topic))
  statement.reading.first_where(fact => fact.topic() == topic)
}

// The one fact on the topic that every statement allows, or none if nothing is said of it.
fn Evidence.settle(self, topic: Topic) -> Fact? {
  claim if succeeds {
    if result is some(fact) {
      @supports(fact, topic) and not @is_silent(topic)
    } else {
      @is_silent(topic)
    }
  }

  claim if succeeds and @is_known(topic) and result is some(fact) { @states(fact, topic) }
  claim if @is_clear(topic) and not @is_known(:impossible) { succeeds }
  claim if @is_silent(topic) {
    succeeds or (topic is :date | :exposure and fails :impossible(_))
  }

  statements = @statements(topic)
  if topic is :date | :exposure { refuse_impossible(statements) }  // It may be what fills the gap.
  best = try statements.first_where(statement => mentions(statement.reading, topic))
  if statements.first_where(other => contradict(best.reading, other.reading, topic))
      is some(other) {
    fail Problem.contradiction(topic, best, other)
  }

  allowed = best.reading.filter(fact => fact.topic() == topic and all_allow(statements, fact))
  prove every fact in best.reading {
    if @is_clear(topic) and facts.is_on(fact, topic) { all_allow(statements, fact) }
  } by {
    clear_is_allowed(self, fact, topic)
  }

  chosen = allowed.first_where(fact => fact is :date(stamp) and stamp.minute is not none)
    else allowed.first()
    else fail Problem.ambiguous(topic, best)
  if not allowed.all(fact => fact.agrees_with(chosen)) { fail Problem.ambiguous(topic, best) }
  chosen
}

fn all_allow(statements: [Statement], fact: Fact) -> Bool {
  claim result == every said in statements { filing.allows(said.reading, fact, fact.topic()) }

  not statements.any(other => contradict([fact], other.reading, fact.topic()))
}

fn refuse_impossible(statements: [Statement]) {
  claim succeeds == every said in statements { not facts.speaks_of(said.reading, :impossible) }
  claim succeeds or fails :impossible(_)

  for statement in statements {
    for fact in statement.reading {
      if fact is :impossible(text) { fail Problem.impossible(text) }
    }
  }
}

fn describe(id: FileId, evidence: Evidence, raw: [Sighting], loans: Loans) -> Verdict {
  proved require evidence.is_from(raw, loans), every path in raw { filing.is_raw(path) }
  claim if succeeds { is_about(result, id) }
  claim every topic: Topic {
    if succeeds and filing.depends_on(result, topic) { evidence.explains(result, topic) }
  }

  claim every kind: facts.Kind {
    if evidence.is_sound(kind) and (kind is not :flat or is_dated_at_home(raw)) {
      succeeds and filing.is_taken_for(result, kind)
    }
  }

  claim if succeeds and result is :light(light) and not evidence.is_silent(:target) {
    evidence.gives(:target(light.target), :target)
  }

  claim if succeeds and result is :dark(dark) and dark.taken is not none {
    evidence.is_known(:date) and (is_dated_at_home(raw) or evidence.is_named(:date))
  }

  claim if succeeds and result is :flat(flat) { filing.is_home_date(raw, flat.taken) }

  refuse_impossible(evidence.firm)

  match evidence.kind() {
    :light => :light(Light {
      id,
      target: evidence.target() else "(no target)",
      filter: evidence.filter(),
      exposure: evidence.exposure(),
      temperature: evidence.temperature(),
      taken: evidence.taken(),
      settings: evidence.settings(),
    })
    :dark => :dark(Dark {
      id,
      exposure: evidence.exposure(),
      temperature: evidence.temperature(),
      taken: evidence.dark_taken(is_dated_at_home(raw)),
      settings: evidence.settings(),
    })
    :flat if not is_dated_at_home(raw) => fail Problem.unstated(:date)
    :flat => :flat(Flat {
      id,
      filter: evidence.filter(),
      taken: evidence.flat_taken(raw, loans),
      settings: evidence.flat_settings(),
    })
    :bias | :flat_dark => :left_out
  }
}

fn Evidence.kind(self) -> facts.Kind {
  match @settle(:kind) {
    some(:kind(kind)) => kind
    else => if @target() is none { fail Problem.unstated(:kind) } else { :light }
  }
}

// A light that several targets share goes to the first, so that its hours count once.
fn Evidence.target(self) -> Text? {
  claim @is_silent(:target) or (result is some(name) and @gives(:target(name), :target))

  if (@first(:target) else @first(:title)) is some(:target(name) | :title(name)) {
    name
  } else {
    none
  }
}

fn Evidence.filter(self) -> frames.Filter {
  if @settle(:filter) is some(:filter(name)) { name } else { none }
}

fn Evidence.exposure(self) -> facts.Exposure {
  some(:exposure(exposure)) = @settle(:exposure) else fail Problem.unstated(:exposure)
  exposure
}

fn Evidence.temperature(self) -> facts.Temperature {
  some(:temperature(temperature)) = @settle(:temperature) else fail Problem.unstated(:temperature)
  temperature
}

fn Evidence.taken(self) -> stamps.Stamp {
  claim if succeeds { @supports(:date(result), :date) and not @is_silent(:date) }
  claim if succeeds and @is_known(:date) { @states(:date(result), :date) }
  claim if @is_clear(:date) and not @is_known(:impossible) { succeeds }

  some(:date(stamp)) = @settle(:date) else fail Problem.unstated(:date)
  stamp
}

// A link may be named for the night that borrows a flat, so it can only dispute the flat's date.
fn Evidence.flat_taken(self, raw: [Sighting], loans: Loans) -> stamps.Stamp {
  proved require @is_from(raw, loans), every path in raw { filing.is_raw(path) }
  proved require any path in raw { filing.is_dated_at_home(path) }
  claim @is_known(:date)
  claim if succeeds {
    filing.is_home_date(raw, result) and @allows(:date(result), :date)
  }

  claim if @is_clear(:date) and not @is_known(:impossible) { succeeds }

  dated = raw.filter(sighting => sighting.is_dated_at_home())
  homes = Evidence.of(dated, loans)
  proof homes_give_a_date(homes, raw, dated, loans)
  proof homes_say_no_more(self, homes, raw, dated, loans)
  stamp = homes.taken()
  proof given_by_homes(homes, raw, dated, loans, stamp)
  other =
    @firm.first_where(said => contradict([:date(stamp)], said.reading, :date)) else return stamp
  home =
    homes.firm.first_where(said => said.reading.has(:date(stamp))) else panic("it gave the date")
  (a, b) = if other.source is :name and home.source is :folder {
    (other, home)
  } else {
    (home, other)
  }

  fail Problem.contradiction(:date, a, b)
}

fn Evidence.settings(self) -> Settings {
  Settings { camera: @camera(), gain: @gain(), offset: @offset(), binning: @binning() }
}

fn Evidence.flat_settings(self) -> Settings { Settings { camera: @camera(), binning: @binning() } }

fn Evidence.camera(self) -> Text? {
  if @settle(:camera) is some(:camera(name)) { name } else { none }
}

fn Evidence.gain(self) -> facts.Gain? {
  if @settle(:gain) is some(:gain(gain)) { gain } else { none }
}

fn Evidence.offset(self) -> facts.Level? {
  if @settle(:offset) is some(:offset(level)) { level } else { none }
}

fn Evidence.binning(self) -> facts.Level? {
  if @settle(:binning) is some(:binning(level)) { level } else { none }
}

// A dark with no date in its name may be in the folders of several nights, or only lent to one.
// It's still of use, as a dark of unknown age.
fn Evidence.dark_taken(self, has_home_date: Bool) -> stamps.Stamp? {
  proved require not @is_known(:impossible)
  claim if @is_clear(:date) or @is_silent(:date) { succeeds }
  claim if succeeds and result is none { not @is_named(:date) }
  claim if succeeds and result is some(stamp) {
    @is_known(:date) and (has_home_date or @is_named(:date)) and @supports(:date(stamp), :date)
  }

  is_dated = @firm.any(said => {
    mentions(said.reading, :date) and (has_home_date or said.source is :name)
  })

  if not is_dated { return none }
  date = @settle(:date) catch problem {
    if problem is :contradiction(_, first, _) and first.source is :folder { return none }
    fail problem
  }

  if date is some(:date(stamp)) { stamp } else { none }
}
