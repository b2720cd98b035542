import random
import ./facts { Degrees, Exposure, Temperature }
import ./marks { Marks }

fn said(name: Str) -> Text {
  read_name(name, CustomWords()).map(fact => "{fact}").join("|")
}

test "the names that capture programs write are read" {
  expect said("Light_M31_300.0s_Bin1_Ha_gain100_20261003-221530_-10.0C_0001")
    == "light|M31|300s|bin 1|Ha|gain 100|2026-10-03 22:15|-10C"
  expect said("2026-10-03_22-15-30_OIII_-9.80_300.00s_0001") == "2026-10-03 22:15|OIII|-9.8C|300s"
  expect said("2026-10-03_22-15-30__5.00_1,50s_0001") == "2026-10-03 22:15|5C|1.5s"
  expect said("M_42_Light_Red_120_secs_2026-10-03T22-15-30_001")
    == "M42|light|R|120s|2026-10-03 22:15"
  expect said("NGC7331_600sec_1x1_L_-20C_frame12") == "NGC 7331|600s|bin 1|L|-20C"
  expect said("Flat_850.0ms_Bin1_S_20261004-070102") == "flat|0.85s|bin 1|SII|2026-10-04 07:01"
}

test "an exposure or a temperature is read in each usual form" {
  expect said(each("300s", "5min", "20x300s", "exp300s", "EXPOSURE-300.00s", "300 sec"))
    .starts_with("300s")
  expect said(each("-10C", "-10°C", "temp-10degC", "-10.0c")) == "-10C"
  expect said(each("10C", "+10C", "_10deg")) == "10C"
  expect said("Dark300s-10C") == "dark|300s|-10C"
}

test "filters have one name, however they're spelled" {
  expect said(each("Ha", "H", "H-alpha", "H_Alpha", "HALPHA", "Ha7nm")) == "Ha"
  expect said(each("L-eXtreme", "LeXtreme")) == "L-eXtreme"
  expect said("Light_001_S") == "light|SII"
  expect said("Ha+O3") == "Ha|OIII"
  expect read_name("flat_alp-t_1", CustomWords(["ALP", "ALP-T"]))
    == [:kind(:flat), :filter("ALP-T")]
  expect read_name("HA", CustomWords(["ha"])) == [:filter("Ha")]
}

test "a model's number says nothing, and nor does G100" {
  expect said(each("ASI2600MM", "A7S", "QHY268C", "268C", "G100", "R6", "IMG_0001", "M_300")) == ""
}

test "a target has a catalog number or a title" {
  expect said(each("ngc 891", "NGC0891", "ngc_891")) == "NGC 891"
  expect said("Sh2-155") == "Sh2-155"
  expect said("2026-10-03 bode's GALAXY night 2") == "2026-10-03|Bode's Galaxy"
  expect said("Light_Dark Shark_300s_cloudy") == "light|300s|Dark Shark"
  expect said("Étoile") == "Étoile"
  expect said(each("session 2", "raw", "October")) == ""
}

test "a flat's dark is neither a flat nor a dark" {
  expect said(each("DarkFlat", "dark_flats", "Flat Darks")) == "flat dark"
}

table Neighbor | text: Str {
  flat         | "Flat"
  dark         | "Dark"
  light        | "Light"
  master       | "Master"
  word         | "Park"
  filter       | "Ha"
  exposure     | "300s"
  date         | "2026-10-03"
}

test "a dark sky or a dark site is read as any other place would be" (
  before: Neighbor?,
  after: Neighbor?,
  has_number: Bool,
) {
  noun = each("Sky", "Skies", "Site", "Sites")
  gap = each(" ", "_", "-", ".", " - ", "__", " – ")
  start = before.map(word => "{word.text}_") else ""
  end = (if has_number { "01" } else { "" }) + (after.map(word => "_{word.text}") else "")
  expected = said("{start}North {noun} {end}").replace("North", "Dark")
  name = "{start}Dark{gap}{noun}{end}"
  expect said(name) == expected and said(name.upper_ascii()) == expected
}

test "dark is still a kind before a word other than sky or site" {
  name = "Dark {each("Hollow", "Skyline", "Sité", "300s Site")}"
  expect read_name(name, CustomWords()).has(:kind(:dark))
  expect read_name("Dark Hollow", CustomWords([], ["Dark Hollow"])) == [:target("Dark Hollow")]
}

test "an impossible date or exposure is kept, so that it can be shown" {
  name = each("2026-02-30", "86401s", "99999999999999999999999s")
  expect read_name(name, CustomWords()) == [:impossible(name)]
}

test "a folder's time is dropped" {
  expect read_folder("2026-10-03_21-00-00", CustomWords()) == read_name("2026-10-03", CustomWords())
}

test "only a camera's files are frames" {
  expect frame_stem(each("a.1.fits", "a.1.FIT", "a.1.fits.fz", "a.1.CR2")) == "a.1"
  expect frame_stem(each("a.jpg", "fits", "a.fits.txt", "a.gz")) is none
}

test "what's printed reads back" (exposure: Exposure, temperature: Temperature) {
  name = "{facts.exposure_text(exposure)}_{facts.degrees_text(temperature)}"
  expect read_name(name, CustomWords()) == [:exposure(exposure), :temperature(temperature)]
}

table Piece | text: Str {
  date      | "2026-10-03"
  number    | "12"
  point     | "."
  dash      | "-"
  gap       | "_"
  times     | "x"
  unit      | "s"
  degrees   | "°C"
  catalog   | "M"
  word      | "dark"
  setting   | "bin"
  side      | "2"
  accent    | "é"
}

test "any name can be read" (
  pieces: List<Piece>,
  rest: Text,
  custom_filters: List<Text>,
  custom_targets: List<List<Piece>>,
) {
  custom_words = CustomWords(custom_filters, custom_targets.map(target => spell(target)) + [rest])
  _ = read_name(spell(pieces) + rest, each(CustomWords(custom_filters), custom_words))
}

fn spell(pieces: [Piece]) -> Text { pieces.map(piece => piece.text).join("") }

test "a time doesn't take its last digits from an exposure or a temperature" {
  expect said("2026-10-03_01_30.00s") == "2026-10-03|30s"
  expect said("2026-10-03_01_20.5C") == "2026-10-03|20.5C"
  expect said("2026-10-03_22-15-10.5C") == "2026-10-03 22:15|-10.5C"
  expect said("2026-10-03_22_15_30_secs") == "2026-10-03 22:15|30s"

  // A point may also just divide the parts of a name.
  expect said("2026-10-03_{each("22.15.30.", "221530.", "22.15_")}300s") == "2026-10-03 22:15|300s"
}

table Style | gap: Str | ending: Str {
  minutes   | "-"      | ""
  seconds   | ":"      | ":15"
  fraction  | "-"      | "-15.123"
  comma     | "."      | ".15,5"
  fields    | "_"      | "_15_123456"
  mixed     | "-"      | ".15"
  compact   | ""       | "15.12"
  lettered  | "h"      | "m15s"
  fine      | "h"      | "m15.123s"
}

test "AM and PM count, however the time is written and whatever punctuation is around them" (
  minute: stamps.MinuteOfDay,
  style: Style,
  before: Marks,
  after: Marks,
) {
  hour = (minute / 60 + 11) % 12 + 1
  time = "{hour.zero_pad(2)}{style.gap}{(minute % 60).zero_pad(2)}{style.ending}"
  half = (if minute < 12 * 60 { "A" } else { "P" }) + each("M", ".m.", ". m.")
  name = "2026-10-12_{time}{marks.spell(before)}{half}{marks.spell(after)}_Ha"
  expect said(name) == "2026-10-12 {(minute / 60).zero_pad(2)}:{(minute % 60).zero_pad(2)}|Ha"
}

test "a frame's number may run into a PM, but an AM5 is a mount" {
  expect said("2026-10-12_09-30_PM01") == "2026-10-12 21:30"
  expect said("2026-10-12_12-30_AM5") == "2026-10-12 12:30"
}

test "a word that only looks like AM or PM isn't one, and looking for one loses no fact" {
  expect said("2026-10-12_12-30 ({each("Amas", "Amélie", "AM5")})").starts_with("2026-10-12 12:30")
  expect said("2026-10-12_09-30_P.M31") == "2026-10-12 09:30|M31"
  expect said("2026-10-12_{each("09-30", "09h30m")}_30s_PM") == "2026-10-12 09:30|30s"
}

type Hundredths = Int where 0 <= it <= 7000
type FrameNumber = Int where 0 <= it <= 30

test "a name says what its parts say, in any order" (
  seconds: Hundredths,
  degrees: Hundredths,
  number: FrameNumber,
  is_cold: Bool,
  seed: u64,
) {
  var parts: List<Text> = [
    "2026-10-03{each("", "_22_15", "_22-15-30", "-221530")}",
    "{Degrees.units(seconds)}{each("s", "_secs")}",
    "{if is_cold { "-" } else { "" }}{Degrees.units(degrees)}C",
    number.zero_pad(2),
  ]

  var rng = random.new(seed)
  for _ in 0..10 {
    rng.shuffle(edit parts)
    expect read_name(parts.join("_"), CustomWords())
      == parts.flat_map(part => read_name(part, CustomWords()))
  }
}

test "a kind of frame is known with or without a gap between its words" {
  kind = each("Light", "Dark", "Flat", "Bias", "DarkFlat", "FlatDark", "FlatField", "SkyFlat")
  plural = if kind == "Bias" { "Biases" } else { "{kind}s" }
  expect read_name(kind, CustomWords()) is [:kind(_)]
  for gap in ["", "_"] {
    for name in [plural, "{kind}{gap}Frame", "{kind}{gap}Frames", "{kind}{gap}Library"] {
      expect said(name) == said(kind)
      for master in ["Master{gap}{name}", "{name}{gap}Master"] {
        expect read_name(master, CustomWords()).has(:processed)
      }
    }
  }
}

fn said_with(custom_targets: List<Text>, name: Str) -> Text {
  read_name(name, CustomWords([], custom_targets)).map(fact => "{fact}").join("|")
}

test "a named target is matched as whole words in any case, and shown as first written" {
  expect said_with(["maffei-1", "Maffei 1"], each("MAFFEI_1", "Maffei.1", "(Maffei 1)"))
    == "maffei-1"
  expect said_with(["Maffei 1"], each("Maffei 12", "Maffei 1a", "Maffei__1")) == "Maffei"
  expect said_with(["Maffei 1"], "XMaffei 1") == "Xmaffei"
  expect said_with(["Œil 2"], "œIL_2_Ha") == "Œil 2|Ha"
  expect said_with(["Maffei 1", "Maffei 2"], "Maffei 2+Maffei 1-10C") == "Maffei 2|Maffei 1|-10C"
  expect read_name("andromeda", CustomWords([], ["Andromeda"])) == [:target("Andromeda")]
}

test "the longest target is matched first, wherever it begins" {
  expect said_with(["Leo", "Leo A"], "Leo_A_Ha") == "Leo A|Ha"
  expect said_with(["R Leo", "Leo Triplet"], "R_Leo_Triplet") == "R|Leo Triplet"
}

test "a target that's empty or already means something changes nothing" {
  target =
    each("", " ", "ha", "H-alpha", "m31", "M 31", "Light", "300s", "-10C", "2026-10-03", "nbz")
  name = "Light_M31_M_31_Ha_H_alpha_NBZ_300s_-10C___2026-10-03"
  expect read_name(name, CustomWords(["NBZ"], [target])) == read_name(name, CustomWords(["NBZ"]))
}

test "a setting is a word and a number" {
  gap = each("", " ", "-", "_", ".")
  expect said("GAIN{gap}0100_iso{gap}800_Offset{gap}0_Bin{gap}2")
    == "gain 100|ISO 800|offset 0|bin 2"
  expect said("Bin{gap}{each("6x6", "06X6", "000006")}") == "bin 6"
  expect said("ISO{gap}999999-10C") == "ISO 999999|-10C"
}

test "what only looks like a setting states none" {
  for name in [
    "gain", "gain__100", "gain=100", "gain1000000", "gain0000100", "gain100a", "again100", "800iso",
    "gain100offset50", "Bin1x2", "Bin2x", "Bin2x2x2", "offset5x5",
  ] {
    expect said(name) == ""
  }
}

test "a number that begins a date, an exposure or a temperature stays that" {
  rest = each("", " ", "-", "_", ".")
    + each("2026-10-03", "2026-02-30", "300s", "2.5min", "120_secs", "2x2s", "9.8C", "10.00_300s")
  expect said(each("gain", "iso", "offset", "bin") + rest) == said(rest)
}

test "a bare 2x2 is a binning only in a file's name that gives no other" {
  side = each(1..=4)
  expect said("M31_{side}X{side}_Ha_{side}x{side}") == "M31|bin {side}|Ha"
  expect said(each("3x3_Bin2", "Bin2x2_3x3", "2x2_Bin2")) == "bin 2"
  expect said(each("0x0", "5x5", "2x3", "2x22", "3x3_1x1")) == ""
  expect said("Red2x2") == "R|bin 2"
  expect said("2x2_min") == "120s"
  expect read_folder("M31 3x3", CustomWords()) == [:target("M31")]
  expect read_folder("Bin3x3", CustomWords()) == [:binning(3)]
}

test "a common name is read after a setting, and ends at one" {
  setting = each("gain100", "ISO_800", "offset 50", "Bin2", "2x2")
  expect said(each("{setting}_Heart_Nebula", "Heart_Nebula_{setting}_cloudy"))
    == "{said(setting)}|Heart Nebula"
}

test "a printed setting reads back" (gain: facts.Gain, offset: Level, binning: Level) {
  reading: Reading = [:gain(gain), :offset(offset), :binning(binning)]
  expect read_name(reading.map(fact => "{fact}").join(", "), CustomWords()) == reading
}

fn read_with(custom_targets: List<Text>, cameras: List<Text>, name: Str) -> Reading {
  read_name(name, CustomWords([], custom_targets, cameras))
}

test "a camera is matched and shown as a target is, but isn't one" {
  expect read_with([], ["Canon", "Canon R", "canon-r"], "CANON_R_Andromeda")
    == [:camera("Canon R"), :title("Andromeda")]
  expect read_with([], ["Poseidon"], "poseidon") == [:camera("Poseidon")]
  expect read_with([], ["2600MM"], "ASI2600MM").is_empty()
}

test "of a target and a camera, the longer name wins, and the target wins a tie" {
  expect read_with(["Ares 1"], [each("Ares 1", "ARES-1")], "ares_1") == [:target("Ares 1")]
  expect read_with(["Ares"], ["Ares M"], "Ares_M_Ares") == [:camera("Ares M"), :target("Ares")]
}

test "a camera that's empty or already means something changes nothing" {
  name = "Light_M31_Ha_300s_ISO_800"
  expect read_with([], [each("", "-", "ha", "M31", "300s", "ISO 800")], name)
    == read_with([], [], name)
}
