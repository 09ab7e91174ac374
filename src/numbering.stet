// Gives notes their new numbers, and decides which are combined.
import ./notes { Note }

// A note in the new list. `note` is its position among those that were numbered.
pub data Entry { note: Size }

// `entries[0]` is note 1. `numbers` has a number for each note that was given, in the same order.
pub data Numbering { entries: List<Entry>, numbers: List<Int> }

// `notes` are in their new order.
pub fn number(notes: [Note]) -> Numbering {
  var entries = List<Entry>(), numbers = List<Int>(), seen = Map<Text, Int>()
  for index, note in notes {
    if note.may_combine and seen.get(note.meaning) is some(twin) {
      numbers.push(twin)
      continue
    }

    entries.push(Entry { note: index })
    numbers.push(entries.size)
    if note.may_combine { seen[note.meaning] = entries.size }
  }

  Numbering { entries, numbers }
}
