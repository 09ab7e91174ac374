// Guesses whether some words in a note cite a source, from their mask (masks.stet). The questions
// come first, and then the clues. They take different clues, since a wrong yes has different costs:
// - From `cites_before` and `cites_after`, it means that a note has no single source, and the next
//   ibid. is marked as unclear. Any hint will do, such as a capital after a comma.
// - From `is_own_source`, it means that an ibid. isn't repaired. Remarks before an ibid. often have
//   names and years in them, so that takes the whole form of a citation.
import ./dates
import ./places
import ./references
import ./scanning { has_capital }
import ./signals

// Whether the words that lead up to a citation seem to name a source of their own.
pub fn cites_before(lead: [u8]) -> Bool {
  has_capital_after(lead, ", ") or has_year_before(lead, ");.") or references.follows_name(lead)
}

// These words have a page or a volume of their own, or words such as "see also".
pub spec fn plainly_cites(mask: [u8]) -> Bool {
  places.find(mask, 0, mask.size) is not none or adds_volume(mask) or signals.has_signal(mask)
}

// Whether the words that come after a citation seem to name another source or page. A comma or a
// year alone is no hint here, as in "45, Smith says" or "45. He left in 1850."
pub fn cites_after(rest: [u8]) -> Bool {
  claim if plainly_cites(rest) { result }

  joined = rest.trim_start_chars(ascii_set(", "))
  places.find(rest, 0, rest.size) is not none
    or adds_volume(rest)
    or signals.find(rest) is not none
    or has_capital_after(rest, "; ")
    or references.follows_name(rest)
    or has_name_and_title(rest)
    or has_year_before(rest, ")")
    or (joined.starts_with("and ") and joined.get("and ".size) is some('A'..='Z'))
}

// Whether either holds of the words around the citation at `start..end`.
pub fn cites_around(mask: [u8], start: Int, end: Int) -> Bool {
  cites_before(mask[..start]) or cites_after(mask[end..])
}

// Whether the words at `start..end` cite a source that an ibid. straight after them would mean, as
// in "Jones, 7; but see ibid., 9". Between two ibids, any hint will do.
pub fn is_own_source(mask: [u8], start: Int, end: Int, follows_ibid: Bool) -> Bool {
  lead = mask[start..end]
  names_work = references.follows_name(lead)
    or has_name_and_title(lead)
    or has_author_and_year(lead)
    or has_possessive_and_title(lead)

  // In "Jones, *Owners*, in ibid.", the work is a part of the one in the note before.
  (names_work and not lead.trim_end_chars(ascii_set(" *_")).ends_with(" in"))
    or (follows_ibid and cites_before(lead))
    or has_dated_paper(lead)
    or places.find(mask, start, end) is not none
}

fn has_capital_after(mask: [u8], mark: Str) -> Bool {
  mask.split_bytes(mark)[1..].any(after => after.trim_start().first() is some('A'..='Z'))
}

fn has_year_before(mask: [u8], marks: Str) -> Bool {
  for at, byte in mask {
    if marks.has(byte) and dates.is_year_at(mask, at - 4) { return true }
  }

  false
}

fn last_word(mask: [u8]) -> [u8] {
  mask[(mask.find_last_where(byte => byte is ' ' | ';' | '(') else -1) + 1..]
}

// Whether these words have a name and then a title in italics, as in "Jones, *Owners*".
fn has_name_and_title(mask: [u8]) -> Bool {
  pieces = mask.split_bytes(", UT")
  pieces[..pieces.size - 1].any(
    before => last_word(before).first() is some('A'..='Z' | 0x80..=0xff)
  )
}

// Whether these words cite a work by its year, as in "Jones (1985)" or "Jones 1985a;". A month
// isn't an author.
fn has_author_and_year(mask: [u8]) -> Bool {
  for at, byte in mask {
    if byte is not ')' | ';' { continue }
    year = at - (if mask.get(at - 1) is some('a'..='z') { 5 } else { 4 })
    if not dates.is_year_at(mask, year) { continue }
    if byte == ')' and mask.get(year - 1) == '(' { return true }
    before = mask[..year].trim_end()
    if byte == ';' and before.size < year {
      name = last_word(before)
      months = dates.find_all(mask, before.size - name.size, before.size)
      if has_capital(name) and months.is_empty() { return true }
    }
  }

  false
}

const possessives: List<Text> = ["'s", "’s", "'", "’"]

// The "'s" after one of these isn't a possessive.
const pronouns: List<Text> = ["It", "He", "She", "That", "There", "Here", "What", "Who", "Let"]

// Whether these words have a possessive name and then a title in italics, as in "Jones's *Owners*".
fn has_possessive_and_title(mask: [u8]) -> Bool {
  pieces = mask.split_bytes(" UT")
  pieces[..pieces.size - 1].any(before => {
    word = last_word(before.trim_end())
    possessives.any(ending => {
      word.strip_suffix(ending) is some(name)
        and has_capital(name)
        and not pronouns.any(pronoun => pronoun.bytes == name)
    })
  })
}

// Whether these words cite a paper by its date alone, as in "*The Times*, 4 May 1850; but".
fn has_dated_paper(mask: [u8]) -> Bool {
  dates.find_all(mask, 0, mask.size).any(date => {
    before = mask[..date.start].trim_end()
    follows_title = before.ends_with("TT,")
    date.is_full()
      and before.ends_with(",")
      and (mask.get(date.end) == ';' or (follows_title and mask.get(date.end) == '.'))
  })
}

// Whether these words go straight on to another volume or date, as in "ii. 345; iii. 12".
fn adds_volume(mask: [u8]) -> Bool {
  at = mask.skip(0, ascii_set(",; "))
  start = if mask[at..].starts_with("and ") { at + "and ".size } else { at }
  span = places.read_at(mask, start) else return false
  (span.volume_end > start or span.date is not none) and span.is_complete(mask)
}
