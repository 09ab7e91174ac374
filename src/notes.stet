// Works out what each note means, by reading the notes in their old order.
import ./citations { Citation }
import ./clues
import ./dates
import ./full_notes
import ./ibids { Ibid }
import ./linked_text
import ./masks
import ./meanings { meaning_of }
import ./pinpoints
import ./places
import ./scanning { has_digit, is_word_byte, one_line }
import ./shorthand
import ./signals
import ./volumes

part doubts

// What an ibid. after a note would refer to. If the note doesn't cite just one source, `citation`
// is a placeholder that quotes it. `may_be_remark` is set if nothing in the full note shows that
// it's a citation.
pub data Cited { citation: Citation, is_single: Bool, may_be_remark: Bool = false }

// A note's first ibid., and what it meant in the old order.
pub data Lean { ibid: Ibid, meant: Cited, follows_pinpoint: Bool }

// doubts.stet explains the last three fields.
pub data Note {
  written: Text,
  spelled: Text,      // The same with ibid. spelled out, which can stand anywhere.
  meaning: List<u8>,  // `spelled` without the punctuation that makes no difference.
  lean: Lean?,
  cited: Cited,
  doubt: Doubt?,
  guesses: List<Guess>,
  may_combine: Bool,
}

const placeholder_start = "[source unclear: "

fn unclear(quoted: Str) -> Cited {
  source = "{placeholder_start}{one_line(quoted).trim_suffix(".")}]"
  Cited { citation: Citation { source }, is_single: false }
}

// Returns how many of a note's ibids lean on the note before. One that comes after a citation in
// its own note, as in "Jones, 7; but see ibid., 9", doesn't.
fn count_leaning(mask: [u8], found: [Ibid]) -> Size {
  claim result <= found.size
  claim if result > 0 { places.find(mask, 0, found[0].start) is none }

  var done = 0
  for index, ibid in found {
    if clues.is_own_source(mask, done, ibid.start, follows_ibid: index > 0) { return index }
    done = ibid.end
  }

  found.size
}

// Returns what each of a note's ibids means. Each but the first leans on the one before it.
fn resolve(leaning: [Ibid], previous: Citation) -> List<Citation> {
  claim result.size == leaning.size
  claim every at, ibid in leaning {
    result[at] == ibid.read_after(if at == 0 { previous } else { result[at - 1] })
  }

  var meant = List<Citation>()
  for ibid in leaning { meant.push(ibid.read_after(meant.last() else previous)) }
  meant
}

// The note as far as the end of these ibids, with each replaced by the words for what it means.
spec fn spelled_through(written: [u8], leaning: [Ibid], meant: [Citation]) -> [u8] {
  ibid = leaning.last() else return []
  earlier = leaning[..leaning.size - 1]
  citation = meant.get(earlier.size) else return []
  between = written.slice(earlier.last()?.end else 0, ibid.start) else return []
  spelled_through(written, earlier, meant) + between + ibid.spelled_as(citation).bytes
}

spec fn starts_spelled(written: [u8], ibid: Ibid, meant: Citation, spelled: [u8]) -> Bool {
  0 <= ibid.start <= written.size
    and (written[..ibid.start] + ibid.spelled_as(meant).bytes).is_prefix_of(spelled)
}

spec fn is_all_spelled(written: [u8], ibid: Ibid, meant: Citation, spelled: [u8]) -> Bool {
  0 <= ibid.start <= written.size
    and 0 <= ibid.end <= written.size
    and spelled == written[..ibid.start] + ibid.spelled_as(meant).bytes + written[ibid.end..]
}

fn spell_out(written: Str, leaning: [Ibid], meant: [Citation]) -> Text {
  claim result
    == spelled_through(written, leaning, meant) + written[(leaning.last()?.end else 0)..].bytes
  claim if leaning.size > 0 { starts_spelled(written, leaning[0], meant[0], result) }
  claim if leaning.size == 1 { is_all_spelled(written, leaning[0], meant[0], result) }

  var text = "", done = 0
  for at, ibid in leaning {
    invariant done == (leaning[..at].last()?.end else 0)
    invariant text == spelled_through(written, leaning[..at], meant)
    invariant at == 0 or starts_spelled(written, leaning[0], meant[0], text)

    text.add(written[done..ibid.start])
    text.add(ibid.spelled_as(meant[at]))
    done = ibid.end
  }

  text + written[done..]
}

// Whether italics that a signal shares with its shorthand bring in a second source.
fn hides_source(text: Str) -> Bool {
  plain = signals.with_plain_shorthand(text) else return false
  mask = masks.mask_of(plain)
  if ibids.find_all(plain, mask).ibids.first() is some(ibid) {
    return count_leaning(mask, [ibid]) == 0 or clues.cites_around(mask, ibid.start, ibid.end)
  }

  full_notes.single_source(plain) is none
}

// Such as "The figure is disputed." A marker's number isn't one of the note's own digits.
fn may_be_remark(text: Str, citation: Citation) -> Bool {
  if not citation.page.is_empty() or linked_text.has_reference(text) { return false }
  words = linked_text.without_markers(signals.with_plain_shorthand(text) else text)
  not has_digit(words) and not masks.has_italics_or_quotes(words)
}

fn cited_in_full(text: Str) -> Cited {
  claim result.is_single or result.citation.source.contains(placeholder_start)
  claim result.is_single
    == (full_notes.single_source(text) is not none and not text.contains(placeholder_start))
  claim if result.is_single { full_notes.single_source(text) == result.citation }

  citation = full_notes.single_source(text) else return unclear(text)
  if not text.contains(placeholder_start) {
    return Cited { citation, is_single: true, may_be_remark: may_be_remark(text, citation) }
  }

  // It's from an earlier run. If it isn't the note's source, it stands for a second one.
  if citation.source.contains(placeholder_start) {
    Cited { citation, is_single: false }
  } else {
    unclear(text)
  }
}

// What has been found in a note. `leaning` is those of its `ibids` that lean on the note before,
// and `has_name` is as in ibids.Found.
data Reading {
  written: Str,
  spelled: Str,
  mask: [u8],
  ibids: [Ibid],
  leaning: [Ibid],
  has_name: Bool,
}

fn lean_of(ibid: Ibid, meant: Citation, previous: Cited) -> Lean {
  follows_pinpoint = previous.citation.page.any(unit => {
    pinpoints.end_of(masks.mask_of(unit.words), 0) is not none
  })

  Lean { ibid, meant: Cited { ..previous, citation: meant }, follows_pinpoint }
}

// Returns what an ibid. in the next note would refer to.
fn Reading.cited(self, lean: Lean?, previous: Cited) -> Cited {
  if @ibids.is_empty() {
    return if hides_source(@written) { unclear(@written) } else { cited_in_full(@written) }
  }

  if @ibids.size == 1
      and lean is some(only)
      and not clues.cites_around(@mask, only.ibid.start, only.ibid.end)
      and not hides_source(@written) {
    return only.meant
  }

  if previous.is_single { return unclear(@spelled) }

  // Placeholders that quoted placeholders could double in size with every note.
  unclear(spell_out(@written, @leaning, resolve(@leaning, Citation { source: "…" })))
}

// The note's ibid., if it has one, means what it would after a note that cites `previous`.
spec fn leans_on(note: Note, previous: Cited) -> Bool {
  lean = note.lean else return true
  lean.meant.is_single == previous.is_single
    and lean.meant.may_be_remark == previous.may_be_remark
    and lean.meant.citation == lean.ibid.read_after(previous.citation)
}

// Spelled out, the note is as it was written up to its first ibid., and then has the words for what
// that means. If it has a single source, the rest is as it was written too.
spec fn is_spelled_out(note: Note) -> Bool {
  lean = note.lean else return note.spelled == note.written
  starts_spelled(note.written, lean.ibid, lean.meant.citation, note.spelled)
    and if note.cited.is_single {
      note.cited == lean.meant
        and is_all_spelled(note.written, lean.ibid, lean.meant.citation, note.spelled)
    }
}

// These hold of the notes in their old order.
pub spec fn are_resolved(notes: [Note]) -> Bool {
  opaque
  (every at in 1..notes.size { leans_on(notes[at], notes[at - 1].cited) })
    and (if notes.first()?.lean is some(lean) { not lean.meant.is_single })
    and every note in notes {
      is_spelled_out(note) and is_guarded(note) and note.meaning == meaning_of(note.spelled)
    }
}

fn read(written: Str, previous: Cited, links_references: Bool) -> Note {
  claim result.written == written and leans_on(result, previous)
  claim is_spelled_out(result)
  claim is_guarded(result) and result.meaning == meaning_of(result.spelled)

  // Every ibid. that leans on the note before is spelled out, and any other is marked.
  spec its_mask = masks.mask_of(written)
  spec its_ibids = ibids.find_all(written, its_mask).ibids
  spec leaners = its_ibids[..count_leaning(its_mask, its_ibids)]
  claim result.lean?.ibid == leaners.first()
  claim result.spelled == spell_out(written, leaners, resolve(leaners, previous.citation))
  claim leaners.size == its_ibids.size or result.doubt is not none
  claim if ibids.find_all(written, its_mask).has_name { result.doubt is not none }

  // A note with no ibid. has a single source if one is read from it, it has no placeholder, and a
  // signal's italics hide no other.
  claim if its_ibids.is_empty() {
    (result.cited.is_single
        == (full_notes.single_source(written) is not none
          and not written.contains(placeholder_start)
          and not hides_source(written)))
      and if result.cited.is_single { full_notes.single_source(written) == result.cited.citation }
  }

  // One with an ibid. has, if it has no other ibid., the note before has a single source, and the
  // words around the ibid. cite nothing.
  claim if its_ibids.first() is some(ibid) {
    result.cited.is_single
      == (its_ibids.size == 1
        and leaners.size == 1
        and previous.is_single
        and not clues.cites_before(its_mask[..ibid.start])
        and not clues.cites_after(its_mask[ibid.end..])
        and not hides_source(written))
  }

  // So it hasn't if there's a page before its ibid., or another citation after.
  claim if its_ibids.first() is some(ibid) and result.cited.is_single {
    places.find(its_mask, 0, ibid.start) is none and not clues.plainly_cites(its_mask[ibid.end..])
  }

  mask = masks.mask_of(written)
  ibids.Found { ibids: found, has_name } = ibids.find_all(written, mask)
  leaning = found[..count_leaning(mask, found)]
  meant = resolve(leaning, previous.citation)
  spelled = spell_out(written, leaning, meant)
  lean = leaning.first().map(ibid => lean_of(ibid, meant[0], previous))
  reading = Reading { written, spelled, mask, ibids: found, leaning, has_name }
  cited = reading.cited(lean, previous)
  doubt = reading.doubt(previous, links_references)
  guesses = guesses_in(meant, previous)
  may_combine = not is_set_aside(written, doubt, guesses)
  Note { written, spelled, meaning: meaning_of(spelled), lean, cited, doubt, guesses, may_combine }
}

pub fn read_all(texts: [Text], links_references: Bool) -> List<Note> {
  claim result.size == texts.size and every at, note in result { note.written == texts[at] }

  // Each ibid. is resolved from the note before it, and one in the first note has no source.
  claim every at in 1..result.size { leans_on(result[at], result[at - 1].cited) }
  claim if result.first()?.lean is some(lean) { not lean.meant.is_single }
  claim are_resolved(result)

  var notes = List<Note>()
  for text in texts {
    previous = notes.last()?.cited else unclear("no note before")
    notes.push(read(text, previous, links_references))
  }

  notes
}
