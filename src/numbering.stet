// Gives notes their new numbers, and decides which are combined and which may still say ibid.
import ./notes { Note }

// A note in the new list. `note` is its position among those that were numbered.
pub data Entry { note: Size, keeps_ibid: Bool }

// `entries[0]` is note 1. `numbers` has a number for each note that was given, in the same order.
pub data Numbering { entries: List<Entry>, numbers: List<Int> }

// Notes are identical if they mean the same, and either both say ibid. or neither does.
data Identity { meaning: Text, says_ibid: Bool }

// An ibid. can stay if a reader would still take it to mean what it did.
fn can_keep_ibid(note: Note, previous: Note) -> Bool {
  lean = note.lean else return false
  lean.meant.is_single
    and previous.cited.is_single
    and lean.ibid.read_after(previous.cited.citation) == lean.meant.citation
}

// An ibid. that has to be spelled out is identical both to what it was and to what it becomes.
fn find_twin(seen: Map<Identity, Int>, note: Note, keeps_ibid: Bool) -> Int? {
  if not note.may_combine { return none }
  seen.get(Identity { meaning: note.meaning, says_ibid: note.lean is not none })
    else seen.get(Identity { meaning: note.meaning, says_ibid: keeps_ibid })
}

// `notes` are in their new order.
pub fn number(notes: [Note]) -> Numbering {
  var entries = List<Entry>(), numbers = List<Int>(), seen = Map<Identity, Int>()
  for index, note in notes {
    keeps_ibid = entries.last() is some(previous) and can_keep_ibid(note, notes[previous.note])
    if find_twin(seen, note, keeps_ibid) is some(twin) {
      numbers.push(twin)
      continue
    }

    entries.push(Entry { note: index, keeps_ibid })
    numbers.push(entries.size)
    if note.may_combine {
      seen[Identity { meaning: note.meaning, says_ibid: keeps_ibid }] = entries.size
    }
  }

  Numbering { entries, numbers }
}
