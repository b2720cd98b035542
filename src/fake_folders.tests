// What the tests on a fake disk share: making folders and links, and wording what a search finds.
import file_details
import io
import system
import ./disk { id_of }
import ./frames { FileId }
import ./identify { brief_verdict }
import ./search { find_all }

pub fn on_disk(path: Str) -> Path { system.any_path(path) }

pub fn folder_for(path: Str) -> Path {
  io.make_folders(on_disk(path.cut_last('/').0))
  on_disk(path)
}

pub fn touch(path: Str) { io.save(folder_for(path), "") }

pub fn symlink(at: Str, target: Str) { file_details.make_symlink(on_disk(target), folder_for(at)) }

pub fn ids_of(paths: [Text]) -> Set<FileId> {
  Set.of(paths.map(path => id_of(io.stat(on_disk(path)) else panic("it was made"))))
}

// A line for each file, with each of its paths and what that path's folders say.
pub fn walked(folders: List<Text>, skip: [Text] = []) -> List<Text> {
  find_all(folders, skip).files
    .values()
    .map(
      sightings => sightings
        .map(sighting => {
          "{sighting.path} ({sighting.folder.map(fact => "{fact}").join(" ")})"
        })
        .join(" = ")
    )
}

pub fn verdicts(folders: [Text], skip: [Text] = []) -> List<Text> {
  find_all(folders, skip).files.map((_, paths) => brief_verdict(paths)).sorted()
}

pub type Pick = Int where 0 <= it < 60

pub table Label | text: Str {
  plain         | "raw"
  hydrogen      | "Ha"
  oxygen        | "OIII"
  target        | "M31"
  neighbor      | "M33"
  early         | "2026-10-03"
  late          | "2026-10-20"
  flats         | "flats"
  rejected      | "rejected"
}

pub table Frame | stem: Str {
  light         | "Light_M31_Ha_1s_0C_20261003"
  flat          | "Flat_20261003"
  undated       | "Flat"
  dark          | "Dark_1s_0C"
  bare          | "1s_0C"
}

pub data Filing { outer: Label, inner: Label }
pub type Filings = List<Filing> where it.size <= 2

pub fn Filing.folder(self) -> Text { "{@outer.text}/{@inner.text}" }
