// Finds wording that depends on where other notes are, and that this program can't repair, such as
// "id.", "supra" or "see note 3". Ibid., which it can, is in ibids.stet.
import ./ibids
import ./masks
import ./references
import ./scanning { is_digit_at, is_word_byte, phrase_end, word_bytes }
import ./signals

const latin: List<Text> = ["id.", "id at", "idem", "eadem", "op cit", "loc cit", "supra", "infra"]

pub fn is_latin_at(mask: [u8], at: Int) -> Bool {
  latin.any(phrase => phrase_end(mask, at, phrase) is not none)
}

const note_words: List<Text> = ["note", "notes", "footnote", "footnotes", "n", "nn", "fn"]

// Returns where words such as "note 3" end.
fn note_number_end(mask: [u8], at: Int) -> Int? {
  for word in note_words {
    number = mask.skip(phrase_end(mask, at, word) else continue, ascii_set(". "))
    if is_digit_at(mask, number) { return mask.skip(number, word_bytes) }
  }

  none
}

// Such as "see note 3", "note 3 above" or "(n 3)", but not the "n. 3" of "p. 45 n. 3".
fn points_to_note(mask: [u8], at: Int) -> Bool {
  if note_number_end(mask, at) is some(end) {
    next = mask[mask.skip(end, ascii_set(", "))..]
    return mask.get(at - 1) == '(' or next.starts_with("above") or next.starts_with("below")
  }

  signals.warning_pointers.any(pointer => {
    phrase_end(mask, at, pointer) is some(end)
      and note_number_end(mask, mask.skip(end, ascii_set("., "))) is not none
  })
}

// Whether a note has any. With `links_references`, the references that are settled don't count.
pub fn refers_to_note(note: Str, links_references: Bool) -> Bool {
  text = signals.with_plain_pointers(note) else note
  var mask = masks.mask_of(text).lower_ascii()
  if links_references {
    for reference in references.find_all(text) {
      if reference.standing.warning is not none and not reference.standing.is_renumbered {
        return true
      }

      if reference.standing == :bare { continue }
      start = reference.before?.start else reference.start
      mask[start..(reference.after?.end() else reference.end())].fill('t')
    }
  }

  for at in 0..mask.size {
    if not mask[at].is_letter() or is_word_byte(mask.get(at - 1)) { continue }
    if is_latin_at(mask, at) or points_to_note(mask, at) { return true }
  }

  false
}

// Whether the words after a signal begin with "ibid.", "id.", "supra", "note" or the like.
pub fn begins(words: [u8]) -> Bool {
  is_latin_at(words, 0)
    or ibids.is_at(words, 0)
    or (signals.warning_pointers + note_words).any(word => phrase_end(words, 0, word) is not none)
}
