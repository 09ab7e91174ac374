// Says why a note is warned of, or is set aside from combining.
//
//   If it has                      it's warned of                     and set aside
//   a Doubt about its wording      wherever it stands                 yes
//   a Guess behind its ibid.       if that's spelled out              yes
//   a page in its source's words   if that's spelled out, or the      no
//                                  note is combined with a twin that
//                                  reads those words as a page
//   no words yet                   no                                 yes
part of notes

pub table Doubt   | message: Str {
  unclear_source  | "has an ibid. with no single source before it: look for \"[source unclear\""
  inner_ibid      | "has an ibid. after a citation of its own, which is left as it is"
  quoted_ibid     | "has an ibid. inside quotes, which is left as it is"
  name_or_ibid    | "has an \"Ib.\" that may be part of a name, which is left as it is"
  cross_reference | "refers to another note in words, which are left as they are"
}

fn count_ibids(text: [u8]) -> Int {
  text.lower_ascii().split_bytes("ibid")[1..].count(after => not is_word_byte(after.first()))
}

// Returns the first that applies.
fn Reading.doubt(self, previous: Cited, links_references: Bool) -> Doubt? {
  leans = not @leaning.is_empty()
  if (leans and not previous.is_single) or @spelled.contains(placeholder_start) {
    return :unclear_source
  }

  if @leaning.size < @ibids.size { return :inner_ibid }
  if count_ibids(@written) > count_ibids(@mask) { return :quoted_ibid }
  if @has_name { return :name_or_ibid }

  // Italics that an ibid. shares with other shorthand look like a title once it's spelled out.
  has_shorthand = shorthand.refers_to_note(@spelled, links_references)
    or (leans and shorthand.refers_to_note(@written, links_references))
  if has_shorthand { :cross_reference } else { none }
}

// What may be wrong once a note's ibids are spelled out. While they stay, they mean what they did.
pub type Guess =
  | date          // One has a date that may or may not replace the earlier one.
  | page          // One has doubtful words, or may have lost its page to a remark.
  | source        // The full note may be only a remark.
  | sequel(Text)  // The full note has these words after its place, which are left out.

// `meant` is what each of a note's ibids means, after a note that cites `previous`.
fn guesses_in(meant: [Citation], previous: Cited) -> List<Guess> {
  var guesses = List<Guess>()
  first = meant.first() else return guesses
  if meant.any(citation => not citation.unsettled_date.is_empty()) { guesses.push(:date) }
  if meant.any(citation => citation.is_page_in_doubt()) { guesses.push(:page) }
  if previous.may_be_remark { guesses.push(:source) }
  if first.sequel is some(sequel) { guesses.push(:sequel(sequel.quoted)) }
  guesses
}

// Notes that are in doubt, or are still to be written, needn't turn out to be the same.
fn is_set_aside(written: Str, doubt: Doubt?, guesses: [Guess]) -> Bool {
  doubt is not none or not guesses.is_empty() or written.is_blank()
}

// A note whose ibid. has no single source, or a source, a date or a page in doubt, is marked and is
// set aside.
spec fn is_guarded(note: Note) -> Bool {
  note.may_combine
      == (note.doubt is none and note.guesses.is_empty() and not note.written.is_blank())
    and if note.lean is some(lean) {
      (lean.meant.is_single or note.doubt == :unclear_source)
        and (lean.meant.citation.unsettled_date == "" or note.guesses.has(:date))
        and (lean.meant.citation.doubtful_words == "" or note.guesses.has(:page))
        and (not lean.meant.citation.may_lack_page or note.guesses.has(:page))
        and lean.meant.may_be_remark == note.guesses.has(:source)
        and (lean.meant.citation.sequel is not none)
          == note.guesses.any(guess => guess is :sequel(_))
    } else {
      note.guesses.is_empty()
    }
}

// In "Smith 45" or "Apollo 13", the number is kept as part of the source, but it may be a page. It
// isn't if a date or a legal pinpoint came after it, or if the new page is like "[47]".
fn Lean.may_have_two_pages(self) -> Bool {
  words = signals.with_plain_shorthand(@meant.citation.source) else @meant.citation.source
  source = words.bytes
  @ibid.page.first() is some(unit)
    and unit.kind != :note
    and @meant.citation.date.is_empty()
    and not @follows_pinpoint
    and not pinpoints.is_bracketed(unit.words, 0)
    and source.last() is some('0'..='9')
    and not dates.is_year_at(source, source.size - 4)
}

// Spelled out, it has a page or a volume, and its source may have one already.
fn Lean.may_have_two_places(self) -> Bool {
  citation = @meant.citation
  @may_have_two_pages()
    or (citation.may_hide_page and not citation.page.is_empty())
    or (not citation.volume.is_empty() and volumes.has_labeled(masks.mask_of(citation.source)))
}

// "Ibid., 52" after "Smith 45" is identical to "Smith, 45, 52", in which the 45 is a page.
pub fn Note.may_gain_page(self, twin: Note) -> Bool {
  @lean is some(lean)
    and lean.may_have_two_places()
    and meaning_of(twin.cited.citation.source).size < meaning_of(@cited.citation.source).size
}

// Returns what the writer is asked to check if it's spelled out.
pub fn Note.to_check(self) -> List<Guess> {
  claim @guesses.is_empty() or not result.is_empty()

  // A page is checked along with its date.
  if @guesses.has(:date) { return @guesses.filter(guess => guess != :page) }
  may_double_page = not @guesses.has(:page) and @lean is some(lean) and lean.may_have_two_places()
  if may_double_page { [Guess.page] + @guesses } else { @guesses }
}

// These words come after "check". They may have links in them.
pub fn Guess.subject(self) -> Text {
  match self {
    :date => "its date"
    :page => "its page"
    :source => "its source"
    :sequel(words) => "whether it needs \"{words}\""
  }
}
