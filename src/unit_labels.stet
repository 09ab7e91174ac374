// The labels that may come before a number in a place, such as "p.", "ch." or "s".

// A usual label is read only as it's spelled here, with its full stop or else a space after it. A
// legal one is read by pinpoints.stet, with or without a full stop, and may have subsections.
// `sign` is a §, which may be a section or a paragraph. `title` has no number, as in "Preface",
// and `other` has no label that's known, as in "[47]" or "entry 14".
pub table Kind   | usual: Str                   | legal: Str {
  page           | "pp. pp p. p pg. page pages" | ""
  part           | "pt. part"                   | ""
  chapter        | "ch. chap. chaps. chapter"   | ""
  appendix       | "app. appendix"              | ""
  schedule       | ""                           | "sch schedule"
  article        | ""                           | "art arts"
  regulation     | ""                           | "reg regs"
  section        | "sec. section"               | "s ss section sections"
  sign           | "§§ §"                       | ""
  paragraph      | "¶ para. paras. paragraph"   | "para paras"
  folio          | "f. ff. fol. fols."          | ""
  column         | "col. cols."                 | ""
  line           | "l. ll. line lines"          | ""
  note           | "n. nn. fn. note"            | ""
  figure         | "fig. figure"                | ""
  numbered_table | "table"                      | ""
  plate          | "pl. plate"                  | ""
  location       | "loc."                       | ""
  title          | ""                           | ""
  other          | ""                           | ""
}

// These need nothing between them and their number. The longer comes first, here and in the table.
pub const signs: List<Text> = ["§§", "§", "¶"]

// Returns its usual labels as they're searched for, each with any space that it needs.
fn Kind.spellings(self) -> List<Text> {
  @usual.words().map(label => {
    if label.ends_with(".") or signs.has(label) { "{label}" } else { "{label} " }
  })
}

// These are ordinary words too, so they aren't enough to show that a number is a page.
pub const page_words: List<Text> = ["page ", "pages ", "at "]

// These are enough, wherever they stand.
pub const pages: List<Text> = Kind.page.spellings().filter(label => not page_words.has(label))

// These only narrow down a page that has already been given.
pub const notes: List<Text> = Kind.note.spellings()

// The rest of the usual labels, which have to be set off from the source.
pub const others: List<Text> =
  page_words + Kind.all.filter(kind => kind is not :page | :note).flat_map(kind => kind.spellings())

pub const legal: List<Text> = Kind.all.flat_map(kind => kind.legal.words().map(label => "{label}"))

// Each label, in small letters and without its full stop.
pub const kinds: Map<Text, Kind> = Map.of_pairs(Kind.all.flat_map(kind => {
  "{kind.usual} {kind.legal}".words().map(label => ("{label.trim_suffix(".")}", kind))
}))

// A bare number after one of these and a comma is a page, as in "pt. 2, 45". After any other label
// it's more of the same, as in "§§4, 7".
pub const before_page: List<Text> = [
  "pt", "part", "ch", "chap", "chapter", "app", "appendix", "sec", "section", "§",
]

// A volume isn't a unit, since a citation keeps it apart from its page.
pub const volumes: List<Text> = ["vol.", "vol ", "vols.", "volume ", "bk.", "book "]

// Labels that look like roman numerals: a line, a chapter or circa, and a clause.
pub const like_numerals: List<Text> = ["l.", "c.", "cc.", "cl."]

// In comparing notes, a numeral may be typed straight after one of these, as in "ppxi".
pub const before_numeral: List<Text> = kinds.keys() + ["vol", "vols", "bk"]
