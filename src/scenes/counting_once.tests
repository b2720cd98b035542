// Draws a tree of folders and links, and compares its survey with what was shot.
import file_details
import server/scenarios { run_command, write_file }
import ../main { with_tool }
import ./helpers { place, symlink }

type FrameKind = light | dark | flat
type Labels = in_name | in_folders | in_both | at_odds

data Shot {
  kind: FrameKind,
  is_late: Bool,
  is_oxygen: Bool,
  is_long: Bool,
  labels: Labels,
  is_outside: Bool,
}

table Project | folder: Str {
  plain       | "astro/best"
  target      | "astro/M33"
  night       | "astro/M33/2026-10-20"
  filter      | "astro/best/OIII"
  stacking    | "astro/process/60s"
}

type Route = hard_link | symlink | folder_link | argument
type Pick = Int where 0 <= it < 60

// `file` picks a frame, `path` one of the paths that it has so far, and `depth` a folder on that.
data NewPath { route: Route, project: Project, file: Pick, path: Pick, depth: Pick }

type Shots = List<Shot> where it.size <= 6
type NewPaths = List<NewPath> where it.size <= 8

data Filed { shot: Shot, stem: Text, home: Text, paths: List<Text>, is_set_aside: Bool }

data Tree {
  files: List<Filed> = [],
  has_change: Bool,
  arguments: Text = "astro",
  is_stacking_linked: Bool = false,
}

// In hundredths of an hour.
data Hours { usable: Int, shot: Int }

fn Tree.shoot(edit self, shot: Shot) {
  var words: List<Text> = ["M31", if shot.is_late { "2026-10-20" } else { "2026-10-03" }]
  words += [shot.kind.name, if shot.is_long { "7200s_-10C" } else { "3600s_-10C" }]
  if shot.kind is not :dark {
    words.push(if shot.is_oxygen { "OIII" } else { "Ha" })
  }

  folder: Text = match shot.labels {
    :in_name => "raw"
    :in_folders | :in_both => words.join("/")
    :at_odds => "raw/-20C"
  }

  stem = "{if shot.labels is :in_folders { "img" } else { words.join("_") }}_{@files.size}"
  home = "{if shot.is_outside { "archive" } else { "astro" }}/{folder}/{stem}.fits"
  write_file(home, "")
  var paths: List<Text> = [home]
  if shot.is_outside {
    paths.push("astro/old/{stem}.fits")
    symlink(place(paths[1]), place(home))
  }

  @files.push(Filed { shot, stem, home, paths, is_set_aside: shot.labels is :at_odds })
}

// Whether the notes set the frame aside, once it's linked into that project's folder.
fn Shot.is_contradicted(self, new: NewPath) -> Bool {
  match (new.project, @kind) {
    (:filter, :light | :flat) => not @is_oxygen
    (:night, :light) => not @is_late
    (:night, :flat) => not @is_late and @labels is :in_folders and new.route is :hard_link
    else => false
  }
}

fn Tree.add_path(edit self, new: NewPath, number: Int) {
  edit file = @files[new.file % @files.size]
  known = file.paths[new.path % file.paths.size]
  parts = known.split('/').list()
  folder = parts[..1 + new.depth % (parts.size - 1)].join("/")
  path = "{new.project.folder}/{file.stem}_{number}.fits"
  match new.route {
    :hard_link => file_details.make_hard_link(place(file.home), place(path))
    :symlink => symlink(place(path), place(known))
    :folder_link => symlink(place("{new.project.folder}/{number}"), place(folder))
    :argument => @arguments = "{folder} {@arguments}"
  }

  if new.route is :hard_link | :symlink {
    file.paths.push(path)
    if file.shot.is_contradicted(new) { file.is_set_aside = true }
  }

  // By a link with a plain name, the stacking folder isn't marked, and so its 60s counts.
  if new.route is :folder_link and folder == "astro/process" and new.project is not :stacking {
    @is_stacking_linked = true
  }

  for edit other in @files {
    has_exposure = other.shot.kind is not :flat or other.shot.labels is not :in_folders
    is_stacked = other.paths.any(each => each.starts_with("astro/process/"))
    if @is_stacking_linked and is_stacked and has_exposure { other.is_set_aside = true }
  }
}

fn Tree.hours(self) -> Hours {
  kept = @files.filter(file => not file.is_set_aside).map(file => file.shot)
  var hours = Hours { usable: 0, shot: 0 }
  for light in kept.filter(shot => shot.kind is :light) {
    has_dark = kept.any(dark => dark.kind is :dark and dark.is_long == light.is_long)
    has_flat = kept.any(flat => {
      flat.kind is :flat
        and flat.is_oxygen == light.is_oxygen
        and (flat.is_late == light.is_late or not @has_change)
    })

    time = if light.is_long { 200 } else { 100 }
    hours.shot += time
    if has_dark and has_flat { hours.usable += time }
  }

  hours
}

// Runs the tool, checks its counts of files, and adds up its hours for all the targets.
fn Tree.surveyed(self) -> Hours {
  result = run_command("{@arguments} --min-darks 1 --min-flats 1")
  expect result.exit_code == 0 and result.stderr == ""

  var counts = FrameKind.all.map(
    kind => @files.count(file => file.shot.kind == kind and not file.is_set_aside)
  )
  if counts.sum() < @files.size { counts.push(@files.size - counts.sum()) }
  expect result.stdout.lines()[0].words().filter_map(word => word.to_int()) == counts

  var hours = Hours { usable: 0, shot: 0 }
  for line in result.stdout.lines() {
    if line.words().list() is ["M31" | "M33", usable, "h", shot, "h", ..] {
      hours.usable += usable.replace(".", "").to_int() else panic("it's a number")
      hours.shot += shot.replace(".", "").to_int() else panic("it's a number")
    }
  }

  hours
}

test "one more path to a frame never adds to the hours" (
  first: Shot,
  shots: Shots,
  has_change: Bool,
  new_paths: NewPaths,
) with scenarios {
  with_tool(() => {
    var tree = Tree { has_change }

    // One frame of each kind with the same settings, so that most trees have usable hours.
    for kind in FrameKind.all { tree.shoot(Shot { ..first, kind }) }
    for shot in shots { tree.shoot(shot) }
    write_file("rig/diary", if has_change { "2026-10-12" } else { "" })
    symlink(place("astro/equipment.log"), place("rig/diary"))

    var before = tree.surveyed()
    expect before == tree.hours()
    for number, new in new_paths {
      tree.add_path(new, number)
      after = tree.surveyed()
      expect after.shot <= before.shot and after.usable <= before.usable
      expect after == tree.hours()
      before = after
    }
  })
}
