// darks FOLDER... [OPTIONS]
//
// Exits with 0 after a whole survey, with 1 if it had to go on without a folder or a link, and
// with 2 if there's no survey.
import cli
import io
import system
import zone
import ./collection { Collection }
import ./equipment
import ./logs
import ./losses
import ./matching { Library, Tolerances }
import ./missing { Tonight }
import ./names { CustomWords }
import ./nights
import ./pairing
import ./report
import ./search
import ./stamps { Stamp }

// Pairs each night's pictures with darks and flats, and says which sets still need shooting.
data Options {
  folders: Folders,
  degrees: matching.Drift = 2,  // how far a dark's temperature may be from a light's
  exposure_percent: matching.Percent = 0,  // how far a dark's exposure may be from a light's
  dark_days: matching.Days?,  // how far a dark's night may be from a light's (default: any)
  flat_days: matching.Days?,  // how far a flat's night may be from a light's (default: any)
  min_darks: matching.FrameCount = 10,  // the fewest darks that make a set
  min_flats: matching.FrameCount = 10,  // the fewest flats that make a set
  log: List<cli.File>,  // an equipment log, besides each equipment.log in or above the folders
  filter: List<Text>,  // a filter's name that isn't already known
  target: List<Text>,  // a target's name, to be read like a catalog number
  camera: List<Text>,  // a camera's name, to keep its frames apart from another's
  skip: List<FolderName>,  // pass over each folder with this whole name, at any depth
}

type Folders = List<cli.File> where it.size > 0
type FolderName = Text where it != "" and not it.has('/'), "can't be empty or have a slash"

Options is cli.Cli {
  folders as "FOLDER",
  log as "--log FILE",
  filter as "--filter NAME",
  target as "--target NAME",
  camera as "--camera NAME",
  skip as "--skip NAME"
}

fn Options.tolerances(self) -> Tolerances {
  Tolerances {
    degrees: @degrees,
    exposure_percent: @exposure_percent,
    dark_days: @dark_days,
    flat_days: @flat_days,
    min_darks: @min_darks,
    min_flats: @min_flats,
  }
}

fn local_now() -> Stamp {
  now = zone.local(system.time_zone()).to_local(Clock.now())
  Stamp { day: now.date.day_number(), minute: now.time.hour * 60 + now.time.minute }
}

fn survey(options: Options) -> u8 {
  custom_words = CustomWords(options.filter, options.target, options.camera)
  folders = options.folders.map(folder => "{folder.text()}")
  found = search.find_all(folders, options.skip, custom_words, Env.get("PWD").map(path => "{path}"))
  changes = logs.read(found.logs.values() + options.log.map(log => "{log.text()}"))
  collection = Collection.of(found.files)
  tolerances = options.tolerances()
  library = Library.of(collection.darks, collection.flats, changes)
  pairings = pairing.pair(collection.lights, library, tolerances)
  tonight = Tonight.of(local_now(), changes, tolerances)
  io.with_stdout(add => {
    add(report.summary(collection, found.skipped.size, found.unreadable.is_empty()))
    add(report.equipment_summary(changes))
    add(report.tolerances_summary(tolerances))
    add(report.targets(pairings))
    add(report.to_shoot(tonight.rank(pairings)))
    add(report.beyond_rescue(losses.losses(pairings, changes, tonight)))
    add(nights.report(pairings, found.files, library, tolerances))
    add(report.set_aside(collection.set_aside))
    add(report.unreadable(found.unreadable))
  })

  if found.unreadable.is_empty() { 0 } else { 1 }
}

fn main() -> u8 {
  options = cli.read<Options>("darks") catch e { return cli.report(e) }
  survey(options) catch e {
    message = match e {
      io.Error(error) => error.unquoted()
      equipment.BadLine(line) => "{line}"
      zone.UnknownZone(unknown) => "{unknown}"
    }

    io.report(2, "darks: {system.unquoted_line(message)}")
  }
}
