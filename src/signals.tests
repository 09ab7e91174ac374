// Checks notes that put a signal and its shorthand in one run of italics, as law journals do.
import ./helpers { expect_mended, file_of, reordered, warnings }
import ./notes
import ./renumber { Outcome, Settings, renumber }

test "an id. or a supra is warned of when it shares its signal's italics" {
  note = each("*See id.* at 5.", "*See supra* text accompanying notes 1–2.")
  expect warnings(["Smith, *Mills*, 45.", note, "Jones, *Owners*, 9."], [1, 3, 2])
    == ["note [^2], now [^3], {notes.Doubt.cross_reference.message}"]
}

test "with --references, a supra in its signal's italics is warned of unless it's settled" {
  (smith, jones) = ("Smith, *Mills*, 45.", "Jones, *Owners*, 9.")
  stale = "*See supra* text accompanying notes 1–2."
  expect warned_lines([smith, jones, stale, "Brown, *Looms*, 7."], [4, 1, 2, 3], true)
    == Set.of([5])

  freud = "Freud, *The Ego and the Id.*"
  file = file_of([smith, "*But see supra* note 1.", freud], [3, 1, 2])
  expect renumber(file, Settings { references: true })
    == Outcome { text: file_of([freud, smith, "*But see supra* note 2."], [1, 2, 3]), notices: [] }
}

const italics: List<(Text, Text)> = [
  ("*", "*"),
  ("_", "_"),
  ("<i>", "</i>"),
  ("<em>", "</em>"),
  ("***", "***"),
]

// It leaves out the warning that an ibid. was spelled out without the "cf." of "cf. note 1". A
// signal in that reference's italics is copied with it, so the reference isn't unmade.
fn warned_lines(old_notes: [Text], markers: [Int], references: Bool) -> Set<Int> {
  notices = renumber(file_of(old_notes, markers), Settings { references }).notices
  warned =
    notices.filter(notice => notice.needs_attention and not notice.message.contains("misread"))
  Set.of(warned.map(notice => notice.line))
}

table Signal | words: Str {
  see        | "See"
  also       | "also"
  generally  | "generally"
  but        | "But"
  cf         | "cf."
  eg         | "e.g."
  compare    | "Compare"
  accord     | "accord"
  contra     | "Contra"
}

// The italics end between the two columns.
table Shorthand | words: Str      | rest: Str {
  id            | "id."           | " at 5."
  id_alone      | "Id."           | ""
  id_and_page   | "id. at 5"      | "."
  idem          | "idem"          | ", 5."
  op_cit        | "op. cit."      | ", 5."
  loc_cit       | "loc. cit."     | ""
  supra         | "supra"         | " text accompanying notes 1–2."
  infra         | "infra Part II" | "."
  supra_note    | "supra"         | " note 1, at 5."
  above_note    | "above"         | ", n. 1."
  note          | "note 1"        | "."
}

table Lead | words: Str {
  nothing  | ""
  remark   | "On wages, "
  sentence | "Lee, *Looms*, 7. "
  clause   | "Lee, *Looms*, 7; "
  title    | "Lee, *Looms*, "
  ibid     | "Ibid., 7. "
}

table Gap  | text: Str {
  space    | " "
  comma    | ", "
  no_break | "\u{a0}"
  wrap     | "\n  "
}

type Signals = List<(Signal, Gap)> where 1 <= it.size <= 3

test "whatever the signal and its shorthand, italics around them cost no warning" (
  lead: Lead,
  signals: Signals,
  shorthand: Shorthand,
  references: Bool,
) {
  words = signals.map(((signal, gap)) => "{signal.words}{gap.text}").join("") + shorthand.words
  plain = "{lead.words}{words}{shorthand.rest}"
  expected = warned_lines(["*A*, 4.", plain, "Ibid., 6."], [3, 2, 1], references)
  for (open, close) in italics {
    note = "{lead.words}{open}{words}{close}{shorthand.rest}"
    expect warned_lines(["*A*, 4.", note, "Ibid., 6."], [3, 2, 1], references).has_all(expected)
  }
}

test "whatever else is in a signal's italics, or is left out of them, there's a warning" {
  note = each("**_See id._** at 5.", "*See ibid.; see also id.* at 5.", "*See* note 1.")
  expect warned_lines(["A, 4.", note], [2, 1], false) == Set.of([4])
}

test "a number that ends a signal's italics may be a page" {
  expect warned_lines(["*But, note 1*.", "Ibid., 6."], [2, 1], false) == Set.of([4])
}

test "a title that has shorthand after any other word gets no warning" {
  title = each(
    "The Ego and the Id.",
    "See No Id.",
    "Seeing Infra",
    "Contrary Idem",
    "See Idaho",
    "But Above All",
  )
  for (open, close) in italics {
    note = "Freud, {open}{title}{close}"
    expect_mended([note], [1], [note])
  }
}

test "a reference that's settled gets no warning, and its source is copied with whole italics" {
  for (open, close) in italics {
    signal = "{open}But see supra{close}"
    file = file_of(["*A*, 4.", "{signal} note 1, at 5.", "Ibid. at 6.", "*B*, 7."], [4, 1, 3, 2])
    outcome = renumber(file, Settings { references: true })
    expect outcome.text.ends_with("[^3]: {signal} note 2, at 6.\n[^4]: {signal} note 2, at 5.\n")
    expect outcome.notices.all(notice => not notice.needs_attention)
  }
}

test "an ib. is found in its signal's italics" {
  note = each("*See ib.* at 5.", "<i>But cf. Ib.</i> at 5.")
  expect reordered(["A, 4.", note], [2, 1])[0].contains(" A, at 5")
}

test "a signal's italics don't take in the source of its ibid." {
  expect reordered(["Smith, *Mills*, 45.", "*See ibid.* at 52.", "Jones, *Owners*, 9."], [1, 3, 2])
    == ["Smith, *Mills*, 45.", "Jones, *Owners*, 9.", "*See* Smith, *Mills*, at 52."]
}

test "every kind of italics closes early, unless its ibid. is kept" {
  (smith, jones) = ("Smith, *Mills*, 45.", "Jones, *Owners*, 9.")
  expect_mended(
    [smith, "*See ibid.* at 52.", "*But see ibid.* at 60.", jones, "_Cf. ibid._"],
    [1, 4, 2, 3, 5],
    [smith, jones, "*See* Smith, *Mills*, at 52.", "*But see ibid.* at 60.", "_Cf._ {jones}"],
  )
  expect_mended(
    [smith, "*See, e.g., ibid.* at 52.", jones, "<i>See also ibid.</i>, 12."],
    [1, 3, 2, 4],
    [smith, jones, "*See, e.g.,* Smith, *Mills*, at 52.", "<i>See also</i> Jones, *Owners*, 12."],
  )
}

table Opening | words: Str {
  see         | "See"
  see_eg      | "See, e.g.,"
  but_cf      | "But cf."
  sentence    | "As the café owner says in"
}

table Spelling | word: Str {
  ibid         | "ibid."
  capital      | "Ibid."
  bare         | "ibid"
  whole        | "ibidem"
}

table Place | words: Str {
  same      | ""
  at_page   | " at 52"
  pages     | ", pp. 52–54"
  volume    | ", vol. 2, 52"
  section   | " s 3(1)"
  date      | ", 4 May 1850"
}

table Ending | mark: Str | rest: Str {
  nothing    | ""        | ""
  stop       | "."       | ""
  sentence   | "."       | " He *lied*."
  comma      | ","       | " emphasis added."
  semicolon  | ";"       | " he lied."
  colon      | ":"       | " he lied."
}

type Close = after_word | after_place | after_mark

test "wherever a signal's italics end, they close before an ibid. that's spelled out" (
  opening: Opening,
  gap: Gap,
  spelling: Spelling,
  place: Place,
  ending: Ending,
  closes: Close,
) {
  (signal, space) = if gap == :comma {
    ("{opening.words},", " ")
  } else {
    ("{opening.words}", "{gap.text}")
  }

  word = if place == :same and ending.mark == "." {
    spelling.word.trim_suffix(".")
  } else {
    spelling.word
  }

  source = "Smith, *Mills*, 45."
  plain = reordered([source, "See {word}{place.words}{ending.mark}{ending.rest}"], [2, 1])[0]
  for (open, close) in italics {
    ibid = match closes {
      :after_word => "{word}{close}{place.words}{ending.mark}"
      :after_place => "{word}{place.words}{close}{ending.mark}"
      :after_mark => "{word}{place.words}{ending.mark}{close}"
    }

    note = "{open}{signal}{space}{ibid}{ending.rest}"
    expect reordered([source, note], [2, 1])[0]
      == "{open}{signal}{close}{space}{plain.trim_prefix("See ")}"
    expect reordered([source, note], [1, 2]) == [source, note]
  }
}

test "a semicolon in a signal's italics may bring in a second source" {
  expect warned_lines(["*A*, 4.", "*See ibid.;* Jones.", "Ibid., 6."], [3, 2, 1], false)
    == Set.of([5])
}

test "a tag isn't one of the few words in which a page may go on" {
  expect warned_lines(["*A*, 4.", "<i>See ibid.</i> and also at 52."], [2, 1], false) == Set.of([4])
}

table Sequel | words: Str {
  remark     | " he lied."
  name       | " Jones."
  title      | " *Owners*."
  citation   | " Jones, *Owners*, 9."
  signal     | " see Jones."
  volume     | " iii. 12."
  page       | " and also at 52."
  reference  | " Jones (n 1)."
  shorthand  | " id. at 4."
}

test "whatever follows an ibid., italics around it and its signal cost no warning" (
  lead: Lead,
  signal: Signal,
  has_page: Bool,
  ending: Ending,
  sequel: Sequel,
  references: Bool,
) {
  words = "{signal.words} ibid{if has_page { "., 5" } else { "" }}"
  plain = "{lead.words}{words}{ending.mark}{sequel.words}"
  expected = warned_lines(["*A*, 4.", plain, "Ibid., 6."], [3, 2, 1], references)
  for (open, close) in italics {
    for end in ["{close}{ending.mark}", "{ending.mark}{close}"] {
      note = "{lead.words}{open}{words}{end}{sequel.words}"
      expect warned_lines(["*A*, 4.", note, "Ibid., 6."], [3, 2, 1], references).has_all(expected)
    }
  }
}

test "a signal in italics before a full citation isn't copied with its source" {
  (smith, jones) = ("*But see* Smith, *Mills*, 45.", "*See* Jones, *Owners*, 9.")
  expect_mended(
    [smith, "Ibid. at 52.", jones, "*Cf. ibid.* at 12."],
    [1, 3, 2, 4],
    [smith, jones, "Smith, *Mills*, at 52.", "*Cf.* Jones, *Owners*, at 12."],
  )
}

test "nor is a plain signal, or a remark that leads up to one" {
  (smith, jones) = ("Quoted in Smith, *Mills*, 45.", "*Accord* Jones, *Owners*, 9.")
  lee = "For another view, see also Lee, *Looms*, 2."
  expect_mended(
    [smith, "Ibid., 52.", jones, "Ibid., 10.", lee, "Ibid., 3."],
    [1, 3, 5, 2, 4, 6],
    [smith, jones, lee, "Smith, *Mills*, 52.", "Jones, *Owners*, 10.", "Lee, *Looms*, 3."],
  )
}

// Italics open at each < and close at each >.
const whole_signals: List<Text> = [
  "<See>",
  "<see also>",
  "<See generally>",
  "<But see>",
  "<But cf.>",
  "<Cf>.",
  "<Compare>",
  "<Accord>",
  "<Contra>",
  "<E.g.>,",
  "<See, e.g.,>",
  "<See, e.g.>,",
  "<See>, <e.g.>,",
  "<See>, e.g.,",
  "<See> <also>",
  "<See> also",
  "See <also>",
  "But <see>",
  "<But> <see>",
  "<See also>:",
  "<See also,>",
  "<But see>,",
  "<Also see>",
  "<Quoted in>",
  "<But\u{a0}see>",
]

fn with_italics(words: Str, open: Str, close: Str) -> Text {
  words.split('<').map(piece => piece.replace(">", close)).join(open)
}

test "whatever signal is in italics before a citation, an ibid. takes just the source" {
  (open, close) = each(italics)
  signal = with_italics(each(whole_signals), open, close)
  for source in ["Smith, *Mills*", "*Mills*", "*Contra Celsum*", "“Wages” (1990)", "Émery 1990"] {
    (full, other) = ("{signal} {source}, 45.", "{source}, 7.")
    expect_mended([full, "Ibid., 52."], [2, 1], ["{source}, 52.", full])
    expect_mended([full, "Ibid., 52.", other], [1, 3, 2], [full, other, "Ibid., 52."])
    expect_mended([other, "Ibid., 52.", full], [1, 3, 2], [other, full, "Ibid., 52."])
  }
}

// In each of these, the @ is a signal.
const signal_settings: List<Text> = [
  "@ de Vries, *Mills*, 45.",
  "@ 42 U.S.C. § 1983.",
  "@ Smith.",
  "On wages, @ Smith, *Mills*, 45.",
  "For this view @ Smith, *Mills*, 45.",
  "It is disputed; @ Smith, *Mills*, 45.",
  "Lee, *Looms*. @ Smith, *Mills*, 45.",
  "Lee, *Looms*, 7. @ Smith.",
  "Lee, *Looms*, 7, @ Smith.",
  "Ibid., 7. @ Smith.",
  "@ Lee, *Looms*; @ Smith, *Mills*, 45.",
]

test "wherever a signal stands, an ibid. after its note is the same with italics or without" {
  setting = each(signal_settings)
  signal = each("see", "see also", "but see", "cf.", "see, e.g.,", "quoted in", "citing")
  plain: List<Text> = ["*A*, 4.", setting.replace("@", signal), "Ibid., 52."]
  for (open, close) in italics {
    italic = "{open}{signal}{close}"
    old_notes: List<Text> = [plain[0], setting.replace("@", italic), plain[2]]
    expect reordered(old_notes, [3, 1, 2])[0].replace(italic, signal)
      == reordered(plain, [3, 1, 2])[0]
    expect warned_lines(old_notes, [3, 1, 2], false) == warned_lines(plain, [3, 1, 2], false)
  }
}

test "a title that's a signal's word, or begins with one, is still part of the source" {
  source = each(
    "*See No Evil*",
    "*Accord*",
    "*Accord* (London, 1990)",
    "*Generally Speaking*",
    "*See*",
    "Smith, *See*",
    "Smith, *See*, London",
    "Smith, *Contra* (London, 1990)",
    "Smith, “Wages,” *Compare* 12 (1990)",
    "Smith, J. 1990. *Accord*. London: Penguin",
  )
  for full in ["{source}, 45.", "See {source}, 45.", "*See* {source}, 45."] {
    expect_mended([full, "Ibid., 52."], [2, 1], ["{source}, 52.", full])
  }
}
