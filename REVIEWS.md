# Reviews

## 2027-01-07, at 8c0becd
I read the code and the claims, and ran the built program on real folders. I tried capture programs'
names, ordinary words that look like labels, renamed and hidden links, nested FOLDERs, odd NAMEs for
`--skip`, logs that are cut short or piped in, files replaced during a survey, and 232,000 frames.
On 3,000 random trees of links with `--skip`, the lights and hours matched a model of my own.
Nothing panicked. I didn't try folders that can't be read for their permissions.

### Bugs, worst first
Bugs 1 to 3 each match flats across a logged change, with exit 0 and no warning. Each starts from an
empty folder with this, in bash. Bugs 4 to 6 need only its first line.

```sh
f() { for p; do mkdir -p "$(dirname "$p")"; touch "$p"; done; }
f astro/darks/300s_-10C/{01..10}.fits
echo '2026-10-12 15:00 cleaned' > astro/equipment.log
```

**1. A dated flat in a dot folder takes a borrower's date, if the link has another name.**

```sh
night=astro/M31/2026-10-20 old=astro/.archive/2026-10-03/flats
f $night/Light_Ha_300s_-10C_{01..12}.fits $old/Flat_Ha_2026-10-03_{01..10}.fits
mkdir $night/flats
for i in {01..10}; do ln -sr $old/Flat_Ha_2026-10-03_$i.fits $night/flats/Ha_$i.fits; done
darks astro
```
- Right: 0.00 h usable, and Ha flats to shoot. The flats' name and folder both date them before the
  cleaning (SPEC.md, and rule 2 in NOTES.md). NOTES.md lets a frame in a hidden store live at its
  link, but rule 2 has no such exception, and this is an ordinary archive.
- Seen: 1.00 h usable, `flats: 10 from 2026-10-20`, and nothing to shoot.
- `--skip` alone can bring this on. With the collection in `.astro` and the flats in
  `.astro/backup`, `darks .astro` gives 0.00 h, and `darks .astro --skip backup` gives 1.00 h.

**2. A time in a symbolic link's name dates a flat.**

```sh
night=astro/M31/2026-10-12 old=astro/library/2026-10-12/flats
f $night/Light_Ha_300s_-10C_2026-10-12_22-{01..12}.fits $old/Ha_{01..10}.fits
mkdir $night/flats
for i in {01..10}; do ln -sr $old/Ha_$i.fits $night/flats/2026-10-12_22-00_Ha_$i.fits; done
darks astro
```
- Right: 0.00 h usable, as it is without the links. The flats may be from before 15:00, and NOTES.md
  says that "a date in a symbolic link's own name doesn't date a flat".
- Seen: 1.00 h usable, and nothing to shoot. Links named `2026-10-12_05-00_…` make flats of that day
  `from 2026-10-11`, and pair them with lights from before the cleaning.

**3. PM is ignored after a fraction of a second, or in brackets.**

```sh
f astro/2026-10-03/flats/Ha_{01..10}.fits
f astro/M31/Light_Ha_300s_-10C_2026-10-12_09-30-15.123_PM_{01..12}.fits
darks astro
```
- Right: the night of 2026-10-12, and 0.00 h usable, as for `09-30-15_PM`. It's after the cleaning.
- Seen: the night of 2026-10-11, and 1.00 h usable with the flats of 2026-10-03. `09-30 (PM)` does
  the same.

**4. A place's name turns pictures into darks.**

```sh
f "astro/Dark Sky Park/M33/2026-10-03/M33_Ha_300s_-10C_"{01..12}.fits
f astro/M31/2026-10-20/{M31_Ha_300s_-10C_{01..12},flats/Ha_{01..10}}.fits
darks astro
```
- Right: M31 lacks darks, since there are none. The files that name M33 and Ha are lights, or at
  least are set aside.
- Seen: M33 is gone from TARGETS, its pictures are M31's darks, and there's nothing to shoot.

**5. Different targets in a known catalog are totaled as one.**

```sh
f astro/{"Messier 31","Messier 33","IC 1396A","IC 1318B"}/2026-10-03/Light_Ha_300s_-10C_{01..12}.fits
darks astro
```
- Right: four targets of 1.00 h. README.md asks for `--target` only outside the known catalogs.
- Seen: `Messier` and `Ic`, with 2.00 h each.

**6. Folders inside a skipped folder are counted, if links of that name lead to them.**

```sh
f astro/{backup/,}M3{1,3}/2026-10-03/Light_Ha_300s_-10C_1.fits
for t in M31 M33; do ln -s ../backup/$t astro/$t/backup; done
darks astro --skip backup
```
- Right: `Skipped 1 folder.` The ticket and README.md say that those inside a skipped folder aren't
  counted. NOTES.md's rule that a skipped link counts its folder overlooks this case.
- Seen: `Skipped 3 folders.` The hours are right.

**7. A chain of sound links makes a survey incomplete.** Make 60 nights from `astro/M31/2026-01-01`,
each with one light and, after the first, a link `old` to the night before.
- Right: 60 lights and exit 0, since each link leads straight to a readable folder.
- Seen: `darks astro` finds all 60, but lists 19 paths as invalid and exits with 1.
  `darks astro/M31/2026-03-01` finds only 41, and exits with 1.

### For the owner to decide
Each of these was seen. The first five are gaps that README.md or NOTES.md names, and give no
warning.
- **Should a log in a skipped folder count?** With a cleaning logged only under `cloudy`,
  `--skip cloudy` matches flats across it.
- **Should a hard link date a flat?** Flats in `cloudy/2026-10-03` that are hard linked into
  `M31/2026-10-20` are set aside for their two dates. With `--skip cloudy` they're used as from
  2026-10-20, across a cleaning. Undated flats that are hard linked there get that date too.
- **Should `latest -> backup` undo `--skip backup`?** The hours double, while the report counts
  `backup` as skipped.
- **Should flats of an unread filter be flagged?** OIII flats are paired with Ha lights if their
  dated folders are given by absolute paths. Without `--filter`, NBZ lights get ALP-T flats. L-Quad
  lights get L flats, though README.md says that an unknown filter reads as "no filter".
- **Are these settled rules still wanted?** After `2026-10-12 to 2026-10-15 repair`, flats of the
  13th serve lights of the 20th. `G0` darks serve `G100` lights, and unlabeled darks that are linked
  into `gain100` count as gain 100. Neither is shown as unchecked.
- **Should any unknown word in a nearer folder replace a common name?** `Andromeda/RedCat` and
  `Rosette/RedCat` are totaled as `Redcat`. Their frames that are linked back out of `cloudy` folders
  are totaled as `Cloudy`, even with `--skip cloudy`.
- **Should these styles of name be known?** A camera's angle, as in `87deg_-10.0C`, is read as a
  second temperature and sets the frame aside, though `187deg` doesn't. Under `M31`, the dark
  `D_300s_-10C_01.fits` and a calibrated copy `…_01_c.xisf` both add hours as lights.
- **Is a minute too long for the hardest survey?** 200,000 uncooled lights, of 40 pairs of exposure
  and ISO, take 7 s, but 65 s with `--degrees 0.3`.
