# Reviews

Bugs 1 to 4, 8 and 9 have been fixed. Logs in skipped folders now count, and a flat's skipped paths
date it.

## 2027-01-07, at 8c0becd
I read the code and the claims, and ran the built program on real folders. I tried capture programs'
names, ordinary words that look like labels, renamed and hidden links, nested FOLDERs, odd NAMEs for
`--skip`, logs that are cut short or piped in, files replaced during a survey, and 232,000 frames.
On 3,000 random trees of links with `--skip`, the lights and hours matched a model of my own.
Nothing panicked. I didn't try folders that can't be read for their permissions.

### Bugs, worst first
Bugs 1 to 3 each match flats across a logged change, with exit 0 and no warning. Each starts from an
empty folder with this, in bash. Bugs 4 to 6 need only its first line.

```sh
f() { for p; do mkdir -p "$(dirname "$p")"; touch "$p"; done; }
f astro/darks/300s_-10C/{01..10}.fits
echo '2026-10-12 15:00 cleaned' > astro/equipment.log
```

**1. A dated flat in a dot folder takes a borrower's date, if the link has another name.**

```sh
night=astro/M31/2026-10-20 old=astro/.archive/2026-10-03/flats
f $night/Light_Ha_300s_-10C_{01..12}.fits $old/Flat_Ha_2026-10-03_{01..10}.fits
mkdir $night/flats
for i in {01..10}; do ln -sr $old/Flat_Ha_2026-10-03_$i.fits $night/flats/Ha_$i.fits; done
darks astro
```
- Right: 0.00 h usable, and Ha flats to shoot. The flats' name and folder both date them before the
  cleaning (SPEC.md, and rule 2 in NOTES.md). NOTES.md lets a frame in a hidden store live at its
  link, but rule 2 has no such exception, and this is an ordinary archive.
- Seen: 1.00 h usable, `flats: 10 from 2026-10-20`, and nothing to shoot.
- `--skip` alone can bring this on. With the collection in `.astro` and the flats in
  `.astro/backup`, `darks .astro` gives 0.00 h, and `darks .astro --skip backup` gives 1.00 h.

**2. A time in a symbolic link's name dates a flat.**

```sh
night=astro/M31/2026-10-12 old=astro/library/2026-10-12/flats
f $night/Light_Ha_300s_-10C_2026-10-12_22-{01..12}.fits $old/Ha_{01..10}.fits
mkdir $night/flats
for i in {01..10}; do ln -sr $old/Ha_$i.fits $night/flats/2026-10-12_22-00_Ha_$i.fits; done
darks astro
```
- Right: 0.00 h usable, as it is without the links. The flats may be from before 15:00, and NOTES.md
  says that "a date in a symbolic link's own name doesn't date a flat".
- Seen: 1.00 h usable, and nothing to shoot. Links named `2026-10-12_05-00_…` make flats of that day
  `from 2026-10-11`, and pair them with lights from before the cleaning.

**3. PM is ignored after a fraction of a second, or in brackets.**

```sh
f astro/2026-10-03/flats/Ha_{01..10}.fits
f astro/M31/Light_Ha_300s_-10C_2026-10-12_09-30-15.123_PM_{01..12}.fits
darks astro
```
- Right: the night of 2026-10-12, and 0.00 h usable, as for `09-30-15_PM`. It's after the cleaning.
- Seen: the night of 2026-10-11, and 1.00 h usable with the flats of 2026-10-03. `09-30 (PM)` does
  the same.

**4. A place's name turns pictures into darks.**

```sh
f "astro/Dark Sky Park/M33/2026-10-03/M33_Ha_300s_-10C_"{01..12}.fits
f astro/M31/2026-10-20/{M31_Ha_300s_-10C_{01..12},flats/Ha_{01..10}}.fits
darks astro
```
- Right: M31 lacks darks, since there are none. The files that name M33 and Ha are lights, or at
  least are set aside.
- Seen: M33 is gone from TARGETS, its pictures are M31's darks, and there's nothing to shoot.

**5. Different targets in a known catalog are totaled as one.**

```sh
f astro/{"Messier 31","Messier 33","IC 1396A","IC 1318B"}/2026-10-03/Light_Ha_300s_-10C_{01..12}.fits
darks astro
```
- Right: four targets of 1.00 h. README.md asks for `--target` only outside the known catalogs.
- Seen: `Messier` and `Ic`, with 2.00 h each.

**6. Folders inside a skipped folder are counted, if links of that name lead to them.**

```sh
f astro/{backup/,}M3{1,3}/2026-10-03/Light_Ha_300s_-10C_1.fits
for t in M31 M33; do ln -s ../backup/$t astro/$t/backup; done
darks astro --skip backup
```
- Right: `Skipped 1 folder.` The ticket and README.md say that those inside a skipped folder aren't
  counted. NOTES.md's rule that a skipped link counts its folder overlooks this case.
- Seen: `Skipped 3 folders.` The hours are right.

**7. A chain of sound links makes a survey incomplete.** Make 60 nights from `astro/M31/2026-01-01`,
each with one light and, after the first, a link `old` to the night before.
- Right: 60 lights and exit 0, since each link leads straight to a readable folder.
- Seen: `darks astro` finds all 60, but lists 19 paths as invalid and exits with 1.
  `darks astro/M31/2026-03-01` finds only 41, and exits with 1.

### For the owner to decide
Each of these was seen. The first five are gaps that README.md or NOTES.md names, and give no
warning.
- **Should a log in a skipped folder count?** With a cleaning logged only under `cloudy`,
  `--skip cloudy` matches flats across it.
- **Should a hard link date a flat?** Flats in `cloudy/2026-10-03` that are hard linked into
  `M31/2026-10-20` are set aside for their two dates. With `--skip cloudy` they're used as from
  2026-10-20, across a cleaning. Undated flats that are hard linked there get that date too.
- **Should `latest -> backup` undo `--skip backup`?** The hours double, while the report counts
  `backup` as skipped.
- **Should flats of an unread filter be flagged?** OIII flats are paired with Ha lights if their
  dated folders are given by absolute paths. Without `--filter`, NBZ lights get ALP-T flats. L-Quad
  lights get L flats, though README.md says that an unknown filter reads as "no filter".
- **Are these settled rules still wanted?** After `2026-10-12 to 2026-10-15 repair`, flats of the
  13th serve lights of the 20th. `G0` darks serve `G100` lights, and unlabeled darks that are linked
  into `gain100` count as gain 100. Neither is shown as unchecked.
- **Should any unknown word in a nearer folder replace a common name?** `Andromeda/RedCat` and
  `Rosette/RedCat` are totaled as `Redcat`. Their frames that are linked back out of `cloudy` folders
  are totaled as `Cloudy`, even with `--skip cloudy`.
- **Should these styles of name be known?** A camera's angle, as in `87deg_-10.0C`, is read as a
  second temperature and sets the frame aside, though `187deg` doesn't. Under `M31`, the dark
  `D_300s_-10C_01.fits` and a calibrated copy `…_01_c.xisf` both add hours as lights.
- **Is a minute too long for the hardest survey?** 200,000 uncooled lights, of 40 pairs of exposure
  and ISO, take 7 s, but 65 s with `--degrees 0.3`.

## 2027-01-08, at 259bb32
The code is the same as above, so I looked where that review didn't: locked folders and logs, links
to other disks, `--filter`, the wording of log lines, text outside ASCII or UTF-8, time zones and the
hour of the survey, overlong paths, a full disk, 3,000 FOLDERs, and a library that every night links
to. On 2,000 random libraries, the sets chosen matched my own model of NOTES.md. 100,000 random names
caused no panic. Locked folders were reported rightly, but for the last question below.

### Bugs, worst first
All exit with 0. Each starts from an empty folder with this, in bash.

```sh
f() { for p; do mkdir -p "$(dirname "$p")"; touch "$p"; done; }
f astro/darks/300s_-10C/{01..10}.fits
night=astro/M31/2026-10-03
```

**8. The log above a linked folder is missed from inside it, or through a second link.**

```sh
f disk/M31/{2026-10-20/Light_Ha_300s_-10C,2026-10-03/flats/Ha,darks/300s_-10C}_{01..12}.fits
echo '2026-10-12 15:00 cleaned' > astro/equipment.log
ln -s ../disk/M31 astro/M31; ln -s astro/M31 current
darks current; (cd astro/M31 && darks .)
```
- Right: 0.00 h usable, as `darks astro/M31` gives. Both lead to that folder, and the log is above
  it (README.md, and rule 2 in NOTES.md).
- Seen: `No change to the equipment is logged`, and 1.00 h usable, with flats across the cleaning.

**9. A log's PM is ignored before an em dash or a no-break space.**

```sh
f astro/flats/Ha_2026-10-12_18-{01..10}.fits astro/M31/Light_Ha_300s_-10C_2026-10-12_23-{01..12}.fits
echo '2026-10-12 09:30 PM—cleaned' > astro/equipment.log
darks astro
```
- Right: a bad line and exit 2, as for `09:30 PM cleaned`, or else 0.00 h usable, as for `21:30`.
- Seen: a change at 09:30 in the morning, and 1.00 h usable, with flats across the cleaning.

**10. A label of two words is read as another if a number follows it directly.**

```sh
f $night/{Light_300s_-10C_L-eXtreme{01..12},flats/L_Flat_Dark{01..10}}.fits
darks astro
```
- Right: L-eXtreme lights with no flats, and the flat darks set aside with both readings (rule 3),
  as when `_` comes before each number. One word may run into a number: `Hbeta01` is read rightly.
- Seen: the lights are L, the flat darks are their flats, and 1.00 h is usable with nothing to
  shoot. `H-beta01` lights get Ha flats in the same way.

**11. `--filter` renames a known filter that begins with the same word.**

```sh
f $night/{Light_UV-IR_300s_-10C_{01..12},flats/UV_{01..10}}.fits
darks astro --filter UV
```
- Right: 0.00 h usable, and UV-IR flats to shoot, as without the option. UV is another filter, which
  README.md says to name this way.
- Seen: `UV 1.00 h`, and nothing to shoot. `--filter L` gives L flats to L-eXtreme lights.

**12. The path to another disk names targets and filters.**

```sh
f mnt/disk2/2026-10-0{3,4}/Light_Ha_300s_-10C_{01..12}.fits
f mnt/g/astro/M31/2026-10-05/Light_Ha_300s_-10C_{01..12}.fits
mkdir astro/{Andromeda,Rosette}
ln -sr mnt/disk2/2026-10-03 astro/Andromeda; ln -sr mnt/disk2/2026-10-04 astro/Rosette
ln -sr mnt/g/astro/M31 astro
darks astro
```
- Right: Andromeda, Rosette and M31, with 1.00 h shot each. NOTES.md does read such a path from
  where it parts from the survey's, but `/mnt/g` is no more a filter than README.md's `/home/r`.
- Seen: one target, `Mnt`, with 2.00 h. All of M31 is set aside, since its folder "says" G.

**13. Hard linking part of a set of darks breaks the set.**

```sh
f astro/darks/2026-10-01/120s_-10C/{01..15}.fits $night/{Light_Ha_120s_-10C,flats/Ha}_{01..30}.fits
mkdir -p astro/M33/2026-10-05/darks
ln astro/darks/2026-10-01/120s_-10C/0[1-8].fits astro/M33/2026-10-05/darks
darks astro
```
- Right: 1.00 h usable, as without the links. One night has 15 darks that suit (rule 4). NOTES.md's
  finer rule, that such darks count as undated, overlooks this case.
- Seen: 0.00 h usable, `too few, only 7`, and darks to shoot.

**14. A dot between fields joins a setting to the exposure.**

```sh
f $night/Light.Ha.ISO800.300s.-10C.{01..12}.fits
darks astro
```
- Right: 1.00 h shot, at 300s and ISO 800. A dot separates words elsewhere in a name.
- Seen: 2.67 h shot, no ISO, and `darks, 800.3s` to shoot. `Bin1.300s` is 1.3s. Short exposures are
  inflated too: `_.5s` is 5s, and the shutter speed `1-250s` is 250s.

**15. Lights from after midnight are set aside if their time is in some common forms.**

```sh
f $night/Light_300s_-10C_{2026-10-04_1-15-30_AM,20261004-01h15m30s345ms,20261004-011530123}.fits
darks astro
```
- Right: three lights of that night, as for `01-15-30_AM`. In NOTES.md, "a name's time after
  midnight agrees with a folder of that night".
- Seen: the times are dropped, and all three are set aside for two readings of the date.

**16. Before noon, lights with today's date and no time are called beyond rescue.**

```sh
export TZ=UTC$(( $(date -u +%-H) - 7 ))  # It's now past seven in the morning.
f astro/M31/$(date +%F)/Light_Ha_300s_-10C_{01..12}.fits
darks astro --flat-days 0
```
- Right: Ha flats to shoot, as the same survey says after noon. Flats put in that folder at once do
  make the hour usable, and BEYOND RESCUE is for "hours that no new set can save" (README.md).
- Seen: nothing to shoot, and 1.00 h beyond rescue, since `tonight is beyond --flat-days`.

**17. Linking one folder of flats into every night takes over a minute and many gigabytes.** Make
600 nights such as `astro/M31/2022-01-01`, each with 30 lights, and 75 flats a night in the one
folder `astro/library/flats`, named like `Ha_2022-01-01_0001.fits`. Link that into each night as
`flats`.
- Right: about the cost without the links, which is 0.2 s and 59 MB. The report is the same.
- Seen, in a release build: 72 s and 8.2 GB. Doubling the nights about quadruples both.

**18. Targets are split or merged by characters outside ASCII.**

```sh
f astro/{Éléphant,éléphant}/2026-10-03/Light_Ha_300s_-10C_{01..12}.fits
f astro/{Rosette,Veil}/"2026-10-03 – Ha"/Light_300s_-10C_{01..12}.fits
darks astro
```
- Right: Éléphant with 2.00 h, since case doesn't matter (README.md), and Rosette and Veil.
- Seen: `Éléphant` and `éléphant` with 1.00 h each, and a target `–` with 2.00 h.

### For the owner to decide
Each of these was seen.
- **Should a date or a temperature that can't be read be flagged?** It silently takes the folder's.
  Lights named `…_20261020220100` in `2026-10-03`, or kept in `M31_2026-10-03/night2_10-20-2026`, get
  flats from before a cleaning on the 12th. `Dark_300s_−20C`, with a true minus sign, is used as
  -10C in a folder of that name. `minus_10C` is read as +10C.
- **Should a folder pick one of a name's two kinds?** `flats/Ha_Dark_for_flats_01.fits` is used as a
  flat. So is `darks/flats/Ha_2s_01.fits`, where the nearest folder wins.
- **Should a borrower give flats its filter?** Once a color camera's flats are linked in as
  `M33/Ha/flats`, they serve the Ha lights, and their own night loses them.
- **Should flats that are shot across noon make a set, as darks may?** Sixteen from 11:52 to 12:07
  are `too few, only 8`.
- **Should a change that's logged as `17:00 - 22:00` cover those hours?** Flats from 18:00 serve
  lights from 23:00. Without the spaces, the line is refused.
- **Should the report say where files were left out?** All the raw lights under `To Process`,
  `Not Processed` or `Bad Ischl` are, and only a count shows it.
- **Should `--camera M50` work?** `M31/Canon M50` and `M33/Canon M50` are totaled as M50 with it.
- **Is 4.4 GB too much for 40,000 lights?** That's with 20 temperatures in each of four filters a
  night, and one set of 500 darks.
- **Should a folder above the survey that can't be listed be mentioned?** An `equipment.log` there
  is read, but an `Equipment.log` is missed in silence, and flats are matched across its change.
