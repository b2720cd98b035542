import ./names { CustomWords }

const id = FileId { device: 1, inode: 1 }

fn at(path: Str) -> Sighting {
  parts = path.split('/').list()
  var folder = Reading()
  for part in parts[..parts.size - 1] {
    folder = facts.inherit(folder, names.read_folder(part, CustomWords()))
  }

  Sighting { path, name: names.read_name(parts[parts.size - 1], CustomWords()), folder }
}

fn link(path: Str) -> Sighting { Sighting { ..at(path), is_home: false } }

fn verdict(sightings: [Sighting]) -> Text {
  match identify(id, sightings) {
    :light(light) => "light {light.target} {light.filter else "-"} {light.taken}"
    :dark(dark) => "dark {dark.night().map(night => stamps.night_text(night)) else "undated"}"
    :flat(flat) => "flat {flat.filter else "-"} {flat.taken}"
    :left_out => "left out"
    :set_aside(:contradiction(topic, a, b)) => "{topic.name}: {a.source.name} or {b.source.name}"
    :set_aside(:ambiguous(topic, _)) => "which {topic.name}"
    :set_aside(:impossible(text)) => "impossible {text}"
    :set_aside(:unstated(topic)) => "no {topic.name}"
  }
}

// The same, without the reason that a file is set aside.
pub fn brief_verdict(sightings: [Sighting]) -> Text {
  if identify(id, sightings) is :set_aside(_) { "set aside" } else { verdict(sightings) }
}

test "the name and the folders complete each other" {
  expect verdict([at("M31/2026-10-03/Ha/-10C/300s_001")]) == "light M31 Ha 2026-10-03"
  expect verdict([at("Andromeda/2026-10-03/Light_300s_-10C_20261004-021500")])
    == "light Andromeda - 2026-10-04 02:15"
  expect verdict([at("M31/Ha/300s/2026-10-03/flats/2s_001")]) == "flat Ha 2026-10-03"
  expect verdict([at("darks/300s/-10C/001")]) == "dark undated"
  expect verdict([at("lights/2026-10-03/300s_-10C")]) == "light (no target) - 2026-10-03"
  expect verdict([at("2026-10-03/Ha+OIII/Flat_OIII")]) == "flat OIII 2026-10-03"
}

test "the name's own values are kept, where its folder's are only near them" {
  path = at("M31/2026-10-03/60s+300s/-10C/Ha_300s_-9.2C_20261004-021500")
  expect identify(id, [path]) is :light(light)
    and "{light.exposure.units} {light.temperature} {light.taken}"
      == "300000000 -9.20 2026-10-04 02:15"
}

test "a catalog number beats a common name, and a time beats a bare date" {
  expect verdict([at("M31/Andromeda_2026-10-03_300s_-10C_20261004-021500")])
    == "light M31 - 2026-10-04 02:15"
}

test "a name that contradicts its folder is set aside, on every topic" {
  (folder, topic) = each(
    ("darks", "kind"),
    ("M33", "target"),
    ("60s", "exposure"),
    ("-20C", "temperature"),
    ("OIII", "filter"),
    ("2026-10-04", "date"),
  )

  expect verdict([at("{folder}/Light_M31_300s_-10C_Ha_20261003")]) == "{topic}: name or folder"
}

test "a frame that can't be described is set aside" {
  expect verdict([at("M31/2026-10-03/300s")]) == "no temperature"
  expect verdict([at("darks/-10C")]) == "no exposure"
  expect verdict([at("flats/Ha/001")]) == "no date"
  expect verdict([at("2026-09-01 to 2026-10-03/Dark_1s_0C")]) == "which date"
  expect verdict([at("R+G/Flat_20261003"), at("R/1"), at("G/1")]) == "which filter"
  expect verdict([at("2026-10-03/300s_-10C")]) == "no kind"
  expect verdict([at("2026-10-03/Flat_Ha_OIII")]) == "which filter"
  expect verdict([at("2026-03-01/Flat_2026-02-30")]) == "impossible 2026-02-30"
}

test "bias frames and processed pictures are left out, even by a link" {
  expect verdict([at(each("M31/300s/bias/Bias_1ms", "calibrated/lights/a", "masterDark"))])
    == "left out"
  expect verdict([at("rejected/Flat_20261003"), link("best/Flat_20261003")]) == "left out"
  expect verdict([at("Flat_20261003"), link("process/light_1")]) == "flat - 2026-10-03"
}

test "a project may borrow another night's flat" {
  name = "Flat_Ha_20260901"
  loan = each(link("M31/2026-10-03/{name}"), at("M31/2026-10-03/{name}"))
  expect verdict([loan, at("library/{name}")]) == "flat Ha 2026-09-01"
  expect verdict([link("M31/2026-10-03/flat"), at("2026-09-01/flat")]) == "flat - 2026-09-01"
}

test "a light that two targets share goes to one" {
  name = "300s_-10C_20261003"
  expect verdict([link("M81/{name}"), at("M82/{name}")]) == "light M82 - 2026-10-03"
  expect verdict([at("M81/{name}"), at("M82/{name}")]) == "light M81 - 2026-10-03"
  expect verdict([at("M81/M82_{name}"), at("M82/M82_{name}")]) == "light M82 - 2026-10-03"
}

test "a link doesn't excuse a misfiled frame" {
  expect verdict([at("2026-10-03/Flat_20260901"), link("best/Flat_20260901")])
    == "date: name or folder"
  expect verdict([at("Ha/Flat_Ha_20260901"), link("OIII/Flat_Ha_20260901")])
    == "filter: name or folder"
  expect verdict([at("Light_300s_0C_20260901"), at("2026-10-03/Light_300s_0C_20260901")])
    == "date: name or folder"
}

test "a light isn't lent to another night, by any kind of link" {
  name = "Light_300s_0C_20260901"
  path = "{each("2026-10-03", "2026-10-03/lights", "2026-10-03/lights+darks")}/{name}"
  expect verdict([at("2026-09-01/{name}"), each(link(path), at(path))]) == "date: name or folder"
}

test "a light that's dated only by its folders isn't lent to another night" {
  name = each("Light_300s_0C", "M31_300s_0C")
  expect verdict([at("2026-09-01/{name}"), link("2026-10-03/{name}")]) == "date: folder or folder"
}

test "a dark or a flat is lent even if only its home says what it is" {
  name = "Ha_1s_0C_20260901"
  loan = each(link("2026-10-03/{name}"), at("2026-10-03/{name}"))
  expect verdict([loan, at("flats/{name}")]) == "flat Ha 2026-09-01"
  expect verdict([loan, at("darks/{name}")]) == "dark 2026-09-01"
  expect verdict([loan, at("bias/{name}")]) == "left out"
}

test "paths that disagree set a flat aside, and leave a dark undated" {
  expect verdict([at("Ha/flat_20260901"), at("OIII/flat_20260901")]) == "filter: folder or folder"
  expect verdict([at("2026-09-01/flat"), at("2026-10-03/flat")]) == "date: folder or folder"
  expect verdict([at("2026-09-01/dark_1s_0C"), at("2026-10-03/dark_1s_0C")]) == "dark undated"
}

test "hints fill gaps, and contradict nothing" {
  through = Sighting { ..link("flats/1"), hints: names.read_folder("Ha 2026-10-03", CustomWords()) }
  expect verdict([through, at("2026-09-01/1")]) == "flat Ha 2026-09-01"
  expect verdict([through, at("raw/1")]) == "no date"
  expect verdict([through, at("OIII/2026-09-01/1")]) == "flat OIII 2026-09-01"
}

test "a mistyped date above a link costs only the frames that would take their date from it" {
  through = Sighting {
    ..link("1"),
    hints: names.read_folder("2026-09-01 2026-09-31", CustomWords()),
  }

  expect verdict([through, at("flats/2026-08-01/1")]) == "flat - 2026-08-01"
  expect verdict([through, at("darks/1s_0C/1")]) == "dark undated"
  expect verdict([through, at("flats/1")]) == "no date"
  expect verdict([through, at("lights/1s_0C/1")]) == "impossible 2026-09-31"
  expect verdict([at("darks/1s_0C/2026-09-31/1")]) == "impossible 2026-09-31"
}

test "a light that shares its folder with darks is still in the folders above" {
  folder = "M31/Ha/2026-10-03/lights+darks"
  expect verdict([at("{folder}/Light_OIII_300s_-10C")]) == "filter: name or folder"
  expect verdict([at("{folder}/Light_300s_-10C")]) == "light M31 Ha 2026-10-03"
  expect verdict([at("Ha/2026-10-03/flats and bias/Flat_1")]) == "flat Ha 2026-10-03"
}

test "DarkFrames and MasterDarks in a target's folder aren't its lights" {
  expect verdict([at("M31/2026-10-03/DarkFrames/300s_-10C")]) == "dark 2026-10-03"
  expect verdict([at("M31/2026-10-03/MasterDarks/300s_-10C")]) == "left out"
}

test "a symbolic link dates a light but no flat, and a hard link dates both" {
  home = at("library/Flat")
  expect verdict([home, link(each("2026-10-20/1", "Flat_20261020"))]) == "no date"
  expect verdict([home, link("2026-10-20/1"), link("2026-10-21/1")]) == "no date"
  expect verdict([home, at("2026-10-20/1")]) == "flat - 2026-10-20"
  expect verdict([at("M31_1s_0C"), each(link("2026-10-20/1"), at("2026-10-20/1"))])
    == "light M31 - 2026-10-20"
}

test "a borrower gives no date even if the kind is only said above its link" {
  (kind, expected) = each(("flats", "no date"), ("darks", "dark undated"))
  through = Sighting { ..link("2026-10-20/1"), hints: at("{kind}/1").folder }
  expect verdict([through, at("raw/1s_0C")]) == expected
}

test "a link's name may dispute a flat's date, but adds no time and picks no date" {
  home = at("2026-10-12/Flat")
  expect verdict([home, link("2026-10-12_22-00"), link("2026-10-13_02-00")]) == "flat - 2026-10-12"
  expect verdict([home, link("2026-10-20")]) == "date: name or folder"
  expect verdict([at("2026-10-03+2026-10-12/Flat"), link("2026-10-12")]) == "which date"
}

table Dating | text: Str {
  undated    | "raw"
  day        | "2026-10-12"
  next_day   | "2026-10-13"
  evening    | "2026-10-12_22-00"
  late       | "2026-10-13_02-00"
  either     | "2026-10-03+2026-10-12"
}

data Dated { folder: Dating, name: Dating }
type Datings = List<Dated> where it.size <= 2

fn Dated.path(self) -> Text { "{@folder.text}/Flat_{@name.text}" }

test "symbolic links may set a flat aside, but never date it" (
  home: Dated,
  more_homes: Datings,
  links: Datings,
) {
  homes = ([home] + more_homes).map(dated => at(dated.path()))
  lent = verdict(links.map(dated => link(dated.path())) + homes)
  expect lent == verdict(homes) or lent.starts_with("date: ") or lent == "which date"
}

fn settings_at(sightings: [Sighting]) -> Settings? {
  match identify(id, sightings) {
    :light(light) => light.settings
    :dark(dark) => dark.settings
    :flat(flat) => flat.settings
    :left_out | :set_aside(_) => none
  }
}

test "names, folders and links supply a frame's settings" {
  name = "{each("Light", "Dark")}_1s_0C_20261003"
  expect settings_at([at(name)]) == Settings {}
  expect settings_at([at("gain0+gain100/bin2/{name}_gain100"), link("offset5/1")])
    == Settings { gain: :plain(100), offset: 5, binning: 2 }
}

test "a frame is set aside if a setting is contradicted, or left with several values" {
  (a, b, topic) = each(
    ("gain0", "gain100", "gain"),
    ("ISO100", "gain100", "gain"),
    ("offset1", "offset2", "offset"),
    ("Bin1", "Bin2", "binning"),
  )

  name = "{each("Light", "Dark")}_1s_0C_20261003"
  expect verdict([at("{a}/{name}_{b}")]) == "{topic}: name or folder"
  expect verdict([at("{name}_{b}"), link("{a}/{name}_{b}")]) == "{topic}: name or folder"
  expect verdict([at("{a}/{name}"), link("{b}/{name}")]) == "{topic}: folder or folder"
  expect verdict([at("{a}+{b}/{name}")]) == "which {topic}"
}

test "a flat's gain may be contradicted, as its exposure may, but it needn't be clear" {
  expect verdict([at("gain0/Flat_20261003_gain100")]) == "gain: name or folder"
  expect settings_at([at("gain0+gain100/Flat_20261003_offset5_Bin2")]) == Settings { binning: 2 }
}

test "a setting above a linked folder only fills a gap" {
  through = Sighting { ..link("darks/1"), hints: [:offset(5)] }
  other = Sighting { ..through, hints: [:offset(6)] }
  expect settings_at([through, at("1s_0C")]) == Settings { offset: 5 }
  expect settings_at([through, other, at("offset7/1s_0C")]) == Settings { offset: 7 }
  expect verdict([through, other, at("1s_0C")]) == "offset: folder or folder"
}
