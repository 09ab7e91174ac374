// Decides which notes each section of the book lists, in what order and under what numbers. A
// section is a chapter with --per-chapter, and otherwise the whole book. A note is known by its
// position in the old order, and `inner` is as in ordering.stet.
import ./notes { Note }
import ./numbering { Entry }
import ./ordering { is_closed, is_reached, markers_inside, without_repeats }

// `printed[0]` is note 1. A note that's been combined has a number, but isn't printed.
pub data Plan {
  used: List<Size>,
  unused: List<Size>,
  numbers: Map<Size, Int>,
  printed: List<Entry>,
}

// What's printed under this note's number is the note itself, or one that reads the same.
pub spec fn Plan.leads_to(self, note: Size, notes: [Note]) -> Bool {
  number = @numbers.get(note) else return false
  entry = @printed.get(number - 1) else return false
  note < notes.size
    and entry.note < notes.size
    and notes[entry.note].meaning == notes[note].meaning
    and (entry.note == note or (notes[note].may_combine and notes[entry.note].may_combine))
}

// Every note with a number leads to itself, and the markers inside it have numbers too.
pub spec fn Plan.keeps_links(self, notes: [Note], inner: [List<Size>]) -> Bool {
  every note, _ in @numbers {
    @leads_to(note, notes)
      and note < inner.size
      and every target in inner[note] { @numbers.has(target) }
  }
}

pub spec fn Plan.has_no_gaps(self) -> Bool {
  every at, entry in @printed { @numbers.get(entry.note) == at + 1 }
}

// A reader who meets these notes in turn sees no number but 1 before the one below it.
pub spec fn counts_up(met: [Size], numbers: Map<Size, Int>) -> Bool {
  every at, note in met {
    numbers.get(note) is some(number)
      and (number == 1 or any earlier in met[..at] { numbers.get(earlier) == number - 1 })
  }
}

// Each unused note is printed itself, after the used ones and those that were before it.
pub spec fn Plan.keeps_unused(self) -> Bool {
  every at, note in @unused {
    @numbers.get(note) is some(number)
      and @printed.get(number - 1)?.note == note
      and (every other in @used { @numbers.get(other) is some(lower) and lower < number })
      and every other in @unused[..at] { @numbers.get(other) is some(lower) and lower < number }
  }
}

// No other note is given an unused note's number.
pub spec fn Plan.keeps_unused_apart(self) -> Bool {
  every note in @unused {
    every other, number in @numbers { other == note or @numbers.get(note) != number }
  }
}

pub spec fn Plan.has_no_twins(self, notes: [Note]) -> Bool {
  every at, later in @printed {
    every earlier in @printed[..at] {
      @unused.has(earlier.note)
        or @unused.has(later.note)
        or not numbering.are_twins(notes, earlier, later)
    }
  }
}

pub spec fn Plan.combines_copies(self, notes: [Note]) -> Bool {
  every one in @used {
    every other in @used {
      if one < notes.size
          and other < notes.size
          and numbering.are_copies(notes[one], notes[other]) {
        @numbers.get(one) == @numbers.get(other)
      }
    }
  }
}

// A used note is never combined with one that comes later in the new order.
pub spec fn Plan.keeps_first(self) -> Bool {
  every at, note in @used {
    @numbers.get(note) is some(number)
      and @printed.get(number - 1) is some(entry)
      and @used[..at + 1].has(entry.note)
  }
}

pub spec fn Plan.is_sound(self, notes: [Note], inner: [List<Size>]) -> Bool {
  @keeps_links(notes, inner)
    and @has_no_gaps()
    and @keeps_unused()
    and @keeps_unused_apart()
    and @has_no_twins(notes)
    and @combines_copies(notes)
    and @keeps_first()
    and numbering.ibids_are_safe(notes, @printed)
}

// It uses just the notes that a reader can get to from `cited`, and numbers them as they're met:
// first from the prose, and then from inside the notes.
pub spec fn Plan.is_for(self, cited: [Size], inner: [List<Size>]) -> Bool {
  (every note in cited { @used.has(note) })
    and is_closed(@used, inner)
    and is_reached(@used, cited, inner)
    and counts_up(cited + markers_inside(@used, inner), @numbers)
}

proof fn repeats_count_up(met: [Size], numbers: Map<Size, Int>) {
  require counts_up(without_repeats(met), numbers)
  claim counts_up(met, numbers)

  if met.size > 0 { repeats_count_up(met[..met.size - 1], numbers) }
}

spec fn has_no_repeats(items: [Size]) -> Bool {
  every at in 0..items.size {
    every earlier in 0..at { items[earlier] != items[at] }
  }
}

proof fn nothing_to_leave_out(items: [Size]) {
  require has_no_repeats(items)
  claim without_repeats(items) == items

  if items.size > 0 { nothing_to_leave_out(items[..items.size - 1]) }
}

// Returns the notes in this order, with those at `start..end` set aside from combining.
fn arranged(notes: [Note], order: [Size], start: Int, end: Int) -> List<Note> {
  claim result.size == order.size
  claim every at, note in result {
    order[at] < notes.size
      and note.meaning == notes[order[at]].meaning
      and note.lean == notes[order[at]].lean
      and note.cited == notes[order[at]].cited
      and note.may_combine == (notes[order[at]].may_combine and not start <= at < end)
  }

  var found = List<Note>()
  for at, index in order {
    found.push(Note {
      ..notes[index],
      may_combine: notes[index].may_combine and not start <= at < end,
    })
  }

  found
}

fn numbers_by_note(order: [Size], numbers: [Int]) -> Map<Size, Int> {
  proved require has_no_repeats(order) and numbers.size == order.size
  claim every at, note in order { result.get(note) == numbers[at] }
  claim every note, _ in result { order.has(note) }

  var found = Map<Size, Int>()
  for at, index in order { found[index] = numbers[at] }

  found
}

fn plan_section(notes: [Note], inner: [List<Size>], used: [Size], unused: [Size]) -> Plan {
  proved require has_no_repeats(used + unused)
  claim result.used == used and result.unused == unused
  claim result.is_sound(notes, inner)
  claim counts_up(used, result.numbers)

  proof nothing_to_leave_out(used + unused)
  order = ordering.reading_order(used + unused, inner)
  prove every i, note in unused { order[used.size + i] == note }
  in_order = arranged(notes, order, used.size, used.size + unused.size)
  numbered = numbering.number(in_order)
  numbers = numbers_by_note(order, numbered.numbers)
  prove every i, note in used { numbers.get(note) == numbered.numbers[i] }
  prove every i, number in numbered.numbers {
    number == 1
      or (numbered.entries[number - 2].note < i
        and numbered.numbers[numbered.entries[number - 2].note] == number - 1)
  }

  printed = numbered.entries.map(entry => Entry { ..entry, note: order[entry.note] })
  plan = Plan { used, unused, numbers, printed }

  prove every i in used.size..used.size + unused.size {
    every j in 0..i { numbered.numbers[j] < numbered.numbers[i] }
  }

  prove every i, entry in plan.printed {
    unused.has(entry.note)
      or in_order[numbered.entries[i].note].may_combine == notes[entry.note].may_combine
  }

  prove every note in order { plan.leads_to(note, notes) }
  prove plan.keeps_links(notes, inner)
  prove plan.keeps_unused()
  plan
}

// `cited` has, for each section, the notes that the markers in its prose lead to, in reading order.
// `homes` has the section that each note stands in.
pub fn plan_book(
  notes: [Note],
  inner: [List<Size>],
  cited: [List<Size>],
  homes: [Size],
) -> List<Plan> {
  claim result.size == cited.size
  claim every at, plan in result {
    plan.is_for(cited[at], inner) and plan.is_sound(notes, inner)
  }

  // A note is unused, in the section where it stands, just if no section uses it.
  claim every at, plan in result {
    plan.unused.is_sorted() and every note: Size {
      plan.unused.has(note)
        == (homes.get(note) == at and not any other in result { other.used.has(note) })
    }
  }

  claim every home in homes { home < result.size }

  used = cited.map(section => ordering.reading_order(section, inner))
  unused = find_unused(used, homes)
  var plans = List<Plan>()
  for at in 0..cited.size {
    invariant plans.size == at
    invariant every i, plan in plans { plan.used == used[i] and plan.unused == unused[i] }

    plan = plan_section(notes, inner, used[at], unused[at])
    proof repeats_count_up(cited[at] + markers_inside(plan.used, inner), plan.numbers)
    plans.push(plan)
  }

  plans
}

spec fn is_rising(items: [Size]) -> Bool {
  every at in 0..items.size {
    every earlier in 0..at { items[earlier] < items[at] }
  }
}

fn find_unused(used: [List<Size>], homes: [Size]) -> List<List<Size>> {
  claim result.size == used.size
  claim every home in homes { home < result.size }
  claim every section in result { is_rising(section) }
  claim every at, section in result {
    every note: Size {
      section.has(note) == (homes.get(note) == at and not any others in used { others.has(note) })
    }
  }

  var used_anywhere = Set<Size>()
  for at, section in used {
    invariant every note: Size {
      used_anywhere.has(note) == any others in used[..at] { others.has(note) }
    }

    used_anywhere.extend(section)
  }

  var unused = List.filled(used.size, List<Size>())
  for index, home in homes {
    invariant every at, section in unused {
      every note: Size {
        section.has(note) == (note < index and homes[note] == at and not used_anywhere.has(note))
      }
    }

    edit section = unused[home]
    if not used_anywhere.has(index) { section.push(index) }
  }

  unused
}
