// The words that astrophotographers put in names, in lower case. A space in a phrase stands for any
// separator.
import ./facts { Fact }

pub const separators = "-_ ."

const spellings: List<(Fact, Text)> = [
  (:kind(:light), "light,lights"),
  (:kind(:dark), "dark,darks"),
  (:kind(:flat), "flat,flats,flatfield,flatfields,skyflat,skyflats"),
  (:kind(:bias), "bias,biases,offsets"),
  (:kind(:flat_dark), "darkflat,darkflats,dark flat,dark flats"),
  (:kind(:flat_dark), "flatdark,flatdarks,flat dark,flat darks"),
  (:filter("L"), "l,lum,luminance"),
  (:filter("R"), "r,red"),
  (:filter("G"), "g,green"),
  (:filter("B"), "b,blue"),
  (:filter("Ha"), "h,ha,halpha,h a,h alpha,hα"),
  (:filter("Hb"), "hb,hbeta,h beta"),
  (:filter("OIII"), "o,oiii,o3,o iii"),
  (:filter("SII"), "s,sii,s2,s ii"),
  (:filter("NII"), "nii,n ii"),
  (:filter("UV-IR"), "uvir,uv ir,ircut"),
  (:filter("CLS"), "cls"),
  (:filter("UHC"), "uhc"),
  (:filter("L-Pro"), "lpro,l pro"),
  (:filter("L-eNhance"), "lenhance,l enhance"),
  (:filter("L-eXtreme"), "lextreme,l extreme"),
  (:filter("L-Ultimate"), "lultimate,l ultimate"),
  (:processed, "master,masters,stack,stacked"),
  (:processed, "process,processed,pp,calibrated,registered,debayered,integration"),
  (:processed, "bad,reject,rejects,rejected,trash"),
]

const meanings: Map<Text, Fact> = index_spellings()

fn index_spellings() -> Map<Text, Fact> {
  var index = Map<Text, Fact>()
  for (fact, words) in spellings {
    for word in words.split(',') {
      index[word] = fact
      if fact is not :kind(_) { continue }

      // A kind is often run together with another word, as in DarkFrames or MasterDark.
      for ending in ["", "frame", "frames", "library"] {
        index["{word}{ending}"] = fact
        index["master{word}{ending}"] = :processed
        index["{word}{ending}master"] = :processed
      }
    }
  }

  index
}

pub fn meaning(phrase: Str) -> Fact? { meanings.get(phrase) }

const misleading_titles: [Str; 8] = [
  "dark shark", "dark doodad", "dark horse", "dark nebula",
  "blue snowball", "blue horsehead", "red rectangle", "red spider",
]

// The Dark Shark is a nebula, and not a dark frame.
pub fn is_misleading_title(phrase: Str) -> Bool { misleading_titles.has(phrase) }

const dark_places: [Str; 4] = ["sky", "skies", "site", "sites"]

// After "dark", the word says where a picture was taken.
pub fn is_dark_place(word: Str) -> Bool { dark_places.has(word) }

const filing_words: Set<Text> = Set.of(
  """
    astro astrophotography pictures photos images image img dsc dscf data raw raws fits sub subs
    frame frames capture captures autorun plan preview session sessions night nights project
    projects target targets library calibration archive backup old new best good misc unsorted
    copy panel part filter nofilter exp exposure temp gain offset bin iso and of to the
    january february march april may june july august september october november december
    jan feb mar apr jun jul aug sep sept oct nov dec
    """.words()
    .map(word => "{word}")
)

// Words that organize a collection, and so don't name a target.
pub fn is_filing_word(word: Str) -> Bool { filing_words.has(word) }

pub table Catalog | prefix: Str | shown: Str  | last: Int {
  messier         | "m"         | "M"         | 110
  ngc             | "ngc"       | "NGC "      | 7840
  ic              | "ic"        | "IC "       | 5386
  sharpless       | "sh2"       | "Sh2-"      | 313
  caldwell        | "caldwell"  | "Caldwell " | 109
  abell           | "abell"     | "Abell "    | 4076
  arp             | "arp"       | "Arp "      | 338
  hickson         | "hcg"       | "HCG "      | 100
  ugc             | "ugc"       | "UGC "      | 12_921
  pgc             | "pgc"       | "PGC "      | 9_999_999
  lbn             | "lbn"       | "LBN "      | 1125
  ldn             | "ldn"       | "LDN "      | 1802
  vdb             | "vdb"       | "vdB "      | 158
}
