// Gives notes their new numbers, and decides which are combined and which may still say ibid.
import ./notes { Note }
import ./units

// A note in the new list. `note` is its position among those that were numbered.
pub data Entry { note: Size, keeps_ibid: Bool }

// `entries[0]` is note 1. `numbers` has a number for each note that was given, in the same order.
pub data Numbering { entries: List<Entry>, numbers: List<Int> }

// Notes are identical if they mean the same, and either both say ibid. or neither does.
data Identity { meaning: List<u8>, says_ibid: Bool }

spec fn leads_to_same(notes: [Note], entries: [Entry], numbers: [Int]) -> Bool {
  numbers.size <= notes.size and every at, number in numbers {
    1 <= number <= entries.size
      and entries[number - 1].note <= at
      and notes[entries[number - 1].note].meaning == notes[at].meaning
      and (entries[number - 1].note == at
        or (notes[at].may_combine and notes[entries[number - 1].note].may_combine))
  }
}

spec fn is_in_order(entries: [Entry], numbers: [Int]) -> Bool {
  every at, entry in entries {
    entry.note < numbers.size
      and numbers[entry.note] == at + 1
      and (at == 0 or entries[at - 1].note < entry.note)
  }
}

// In the spec's words: the note before cites the same single source, and so that the ibid. leads to
// the same page, it also has the same volume, date and units of a page wherever the ibid. doesn't
// give its own.
spec fn may_follow(note: Note, previous: Note) -> Bool {
  lean = note.lean else return false
  meant = lean.meant.citation
  now = previous.cited.citation
  gives_part = lean.ibid.volume != "" or lean.ibid.date != ""
  lean.meant.is_single
    and previous.cited.is_single
    and now.source == meant.source
    and now.sequel?.clauses == meant.sequel?.clauses
    and (lean.ibid.volume != "" or now.volume == meant.volume)
    and (lean.ibid.volume != ""
      or now.date == meant.date
      or (lean.ibid.date != "" and lean.ibid.date == meant.date))
    and (gives_part or lean.ibid.date_in_words != "" or now.unsettled_date == meant.unsettled_date)
    and (gives_part or units.within(now.page, lean.ibid.page) == meant.page)
    and (lean.ibid.unread != ""
      or not lean.ibid.page.is_empty()
      or now.doubtful_words == meant.doubtful_words)
}

pub spec fn ibids_are_safe(notes: [Note], entries: [Entry]) -> Bool {
  every at, entry in entries {
    entry.note < notes.size
      and if entry.keeps_ibid {
        at > 0
          and entries[at - 1].note < notes.size
          and may_follow(notes[entry.note], notes[entries[at - 1].note])
      }
  }
}

pub spec fn are_twins(notes: [Note], earlier: Entry, later: Entry) -> Bool {
  earlier.note < notes.size
    and later.note < notes.size
    and notes[earlier.note].may_combine
    and notes[later.note].may_combine
    and notes[earlier.note].meaning == notes[later.note].meaning
    and earlier.keeps_ibid == later.keeps_ibid
}

spec fn has_no_twins(notes: [Note], entries: [Entry]) -> Bool {
  every at, later in entries {
    later.note < notes.size
      and every earlier in entries[..at] { not are_twins(notes, earlier, later) }
  }
}

// Two full notes that are identical, neither of which is set aside.
pub spec fn are_copies(one: Note, other: Note) -> Bool {
  one.may_combine
    and other.may_combine
    and one.lean is none
    and other.lean is none
    and one.meaning == other.meaning
}

// An ibid. can stay if a reader would still take it to mean what it did.
fn can_keep_ibid(note: Note, previous: Note) -> Bool {
  claim if result { may_follow(note, previous) }

  lean = note.lean else return false
  lean.meant.is_single
    and previous.cited.is_single
    and lean.ibid.read_after(previous.cited.citation).leads_to_same(lean.meant.citation)
}

// An ibid. that has to be spelled out is identical both to what it was and to what it becomes.
fn find_twin(seen: Map<Identity, Int>, note: Note, keeps_ibid: Bool) -> Int? {
  if not note.may_combine { return none }
  seen.get(Identity { meaning: note.meaning, says_ibid: note.lean is not none })
    else seen.get(Identity { meaning: note.meaning, says_ibid: keeps_ibid })
}

// `notes` are in their new order.
pub fn number(notes: [Note]) -> Numbering {
  // Every note gets a number, which leads to itself or to a note that means the same.
  claim result.numbers.size == notes.size
  claim leads_to_same(notes, result.entries, result.numbers)

  // Numbers run from 1 without gaps: the note that's printed as n is the first to be given n, and
  // the printed notes are in the order they came in.
  claim is_in_order(result.entries, result.numbers)
  claim ibids_are_safe(notes, result.entries)
  claim has_no_twins(notes, result.entries)
  claim every at, one in notes {
    every other_at, other in notes {
      if are_copies(one, other) { result.numbers[at] == result.numbers[other_at] }
    }
  }

  var entries = List<Entry>(), numbers = List<Int>(), seen = Map<Identity, Int>()
  for index, note in notes {
    invariant numbers.size == index
    invariant leads_to_same(notes, entries, numbers)
    invariant is_in_order(entries, numbers)
    invariant ibids_are_safe(notes, entries)
    invariant has_no_twins(notes, entries)
    invariant every entry in entries {
      if notes[entry.note].may_combine {
        seen.has(Identity { meaning: notes[entry.note].meaning, says_ibid: entry.keeps_ibid })
      }
    }

    invariant every identity, twin in seen {
      1 <= twin <= entries.size
        and notes[entries[twin - 1].note].meaning == identity.meaning
        and notes[entries[twin - 1].note].may_combine
    }

    invariant every at in 0..index {
      if notes[at].may_combine and notes[at].lean is none {
        seen.get(Identity { meaning: notes[at].meaning, says_ibid: false }) == numbers[at]
      }
    }

    keeps_ibid = entries.last() is some(previous) and can_keep_ibid(note, notes[previous.note])
    if find_twin(seen, note, keeps_ibid) is some(twin) {
      numbers.push(twin)
      continue
    }

    entries.push(Entry { note: index, keeps_ibid })
    numbers.push(entries.size)
    if note.may_combine {
      seen[Identity { meaning: note.meaning, says_ibid: keeps_ibid }] = entries.size
    }
  }

  Numbering { entries, numbers }
}
