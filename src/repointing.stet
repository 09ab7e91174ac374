// Gives references their new labels, in text where each old one has been made a link
// (linked_text.stet).
import ./linked_text { Target }
import ./links
import ./references { Direction, DirectionWord, Extent, Item, Reference }
import ./scanning { digits, one_line }

// A note's number in the first chapter that prints it. Chapter 0 has no heading.
pub data Home { number: Int, heading: Str? }

// `here` has the numbers of the section that's being written, and `homes` has every note.
pub data Numbers { here: read Map<Size, Int>, homes: read Map<Size, Home> }

fn Numbers.label(self, target: Target) -> Text {
  // It's the note's own number in this section, or else it can't be taken for any note's.
  claim if target is :note(note) and @here.get(note) is some(number) {
    result == "{number}"
  } else {
    any byte in result.bytes { not byte.is_digit() }
  }

  match target {
    :note(note) if @here.has(note) => "{@here[note]}"
    :note(note) => "elsewhere-{@homes[note].number}"
    :missing(label) => links.missing_label(label)
  }
}

// Relabels any links that are left, each by itself.
fn Numbers.relabeled(self, linked: Str) -> Text {
  linked_text.with_references(linked, target => @label(target))
}

// The numbers from `low` to `high`, which may be just one.
data Run { low: Int, high: Int }

spec fn covers(runs: [Run], number: Int) -> Bool {
  any run in runs { run.low <= number <= run.high }
}

// They ascend, and no two overlap or could be joined.
spec fn are_apart(runs: [Run]) -> Bool {
  every at, run in runs {
    run.low <= run.high and (at == 0 or runs[at - 1].high + 1 < run.low)
  }
}

fn runs_of(numbers: [Int]) -> List<Run> {
  claim are_apart(result)
  claim every number: Int { covers(result, number) == numbers.has(number) }

  sorted = numbers.sorted()
  var runs = List<Run>()
  for at, number in sorted {
    invariant are_apart(runs) and runs.last()?.high == sorted[..at].last()
    invariant every other: Int { covers(runs, other) == sorted[..at].has(other) }

    if edit runs.last() is some(last) and number <= last.high + 1 {
      last.high = number
    } else {
      runs.push(Run { low: number, high: number })
    }
  }

  runs
}

// Returns the notes of a range, unless it's reversed or an end is missing.
fn notes_between(first: Target, last: Target) -> List<Size>? {
  claim if result is some(found) and first is :note(low) and last is :note(high) {
    every note: Size { found.has(note) == (low <= note <= high) }
  }

  (:note(from), :note(to)) = (first, last) else return none
  if from > to { none } else { List.filled_by(to - from + 1, at => Size(from + at)) }
}

// Returns none if any of the notes is elsewhere.
fn Numbers.of(self, notes: [Size]) -> List<Int>? {
  if notes.all(note => @here.has(note)) { notes.map(note => @here[note]) } else { none }
}

// The range runs forward, and each of its notes is printed in this section.
spec fn Numbers.has_range(self, first: Target, last: Target) -> Bool {
  first is :note(from) and last is :note(to) and from <= to and every note: Size {
    if from <= note <= to { @here.has(note) }
  }
}

fn Numbers.runs(self, first: Target, last: Target) -> List<Run>? {
  claim (result is not none) == @has_range(first, last)

  // A reader of the runs is led to each note of the range, and to no other number.
  claim if result is some(runs) and first is :note(from) and last is :note(to) {
    are_apart(runs) and every number: Int {
      covers(runs, number) == any note: Size { from <= note <= to and @here.get(note) == number }
    }
  }

  runs_of(try @of(try notes_between(first, last)))
}

type Verdict = holds | swap | both_sides

spec fn misleads(points_back: Bool, own: Int, numbers: [Int]) -> Bool {
  any number in numbers {
    if points_back { number > own } else { number < own }
  }
}

// Judges a direction word in the note that's now `own`, given the numbers that it points to.
fn judge(direction: Direction, own: Int, numbers: [Int]) -> Verdict {
  claim (result == :both_sides) == (misleads(true, own, numbers) and misleads(false, own, numbers))
  claim (result == :holds) == not misleads(direction.points_back, own, numbers)

  // The word that it's swapped for never sends a reader the wrong way.
  claim if result == :swap {
    Direction.from_name(direction.opposite) is some(other)
      and not misleads(other.points_back, own, numbers)
  }

  is_back = numbers.any(number => number < own)
  is_forward = numbers.any(number => number > own)
  if is_back and is_forward { return :both_sides }
  is_untrue = if direction.points_back { is_forward } else { is_back }
  if is_untrue { :swap } else { :holds }
}

// Whether one of these notes stood before the note `own`, and now comes after it.
fn Numbers.comes_too_late(self, notes: [Size], own: Size) -> Bool {
  notes.any(note => note < own and @here.get(note) is some(number) and number > @here[own])
}

// `joiner` stood between the range's ends. If it has a line break or a mark of italics, that's kept
// just once, before the last number.
fn range_text(runs: [Run], joiner: Str) -> Text {
  is_wrapped = joiner.has('\n')
  is_plain = not is_wrapped and joiner.find_in(ascii_set("*_<")) is none
  dash = if is_plain { joiner } else { references.dash_in(joiner) }
  text = runs
    .map(run => if run.low == run.high { "{run.low}" } else { "{run.low}{dash}{run.high}" })
    .join(", ")
  if is_plain { return text }
  lead = text.trim_end_chars(digits)
  last = text[lead.size..]
  if lead.strip_suffix(", ") is some(others) {
    return "{others}{joiner.replace(dash, if is_wrapped { "," } else { ", " })}{last}"
  }

  "{lead.strip_suffix(dash) else last}{joiner}{last}"
}

type Problem = elsewhere(heading: Text?) | broken_range | both_sides | too_late | misread

fn Problem.message(self) -> Text {
  match self {
    :elsewhere(some(heading)) => "leads to a note that's printed in another chapter: {heading}"
    :elsewhere(none) => "leads to a note that's printed before the first chapter"
    :broken_range => "has a range that's reversed, or has a note that's missing or elsewhere: only its ends are renumbered"
    :both_sides => "leads to notes on both sides of its own, so its direction is left as it is"
    :too_late => "pointed back, and now points forward: its full citation comes too late"
    :misread => "may be misread now that an ibid. is spelled out: check its wording"
  }
}

// Puts `text` in place of `start..end`.
data Change { start: Int, end: Int, text: Text }

// Returns `start..end` of the text, with these changes, which are in order.
fn changed(linked: Str, start: Int, end: Int, changes: [Change]) -> Text {
  var text = "", done = start
  for change in changes {
    text.add(linked[done..change.start])
    text.add(change.text)
    done = change.end
  }

  text + linked[done..end]
}

fn target_at(linked: Str, label: Extent) -> Target? {
  linked_text.referred_to(linked[label.start..label.end])
}

fn item_change(linked: Str, item: Item, numbers: Numbers, edit problems: List<Problem>) -> Change? {
  // No range that can't be written in full goes unnoticed.
  claim if item.last is some(end)
      and target_at(linked, item.first) is some(from)
      and target_at(linked, end) is some(to) {
    numbers.has_range(from, to) or problems.has(:broken_range)
  }

  first = try target_at(linked, item.first)
  change = Change { start: item.first.start, end: item.end(), text: numbers.label(first) }
  end = item.last else return change
  last = try target_at(linked, end)
  joiner = linked[item.first.end..end.start]
  if numbers.runs(first, last) is some(runs) {
    return Change { ..change, text: range_text(runs, joiner) }
  }

  problems.push_unique(:broken_range)
  Change { ..change, text: "{change.text}{joiner}{numbers.label(last)}" }
}

fn notes_in(linked: Str, item: Item) -> List<Size> {
  ends = [item.first, item.last else item.first].filter_map(label => target_at(linked, label))
  if ends is [first, last] and notes_between(first, last) is some(notes) { return notes }
  ends.filter_map(end => if end is :note(note) { note } else { none })
}

// Each letter keeps its case.
fn swapped(linked: Str, word: DirectionWord) -> Change {
  var text = ""
  for at in 0..word.direction.opposite.size {
    letter = word.direction.opposite[at..at + 1]
    text.add(if linked[word.start + at] is 'A'..='Z' { letter.upper_ascii() } else { letter })
  }

  Change { start: word.start, end: word.end(), text }
}

// Returns the changes to the direction words of a reference in the note `own`.
fn direction_changes(
  linked: Str,
  reference: Reference,
  numbers: Numbers,
  own: Size,
  edit problems: List<Problem>,
) -> List<Change> {
  notes = reference.items.flat_map(item => notes_in(linked, item))
  if reference.is_plain and numbers.comes_too_late(notes, own) { problems.push(:too_late) }
  pointed_to = numbers.of(notes) else return []
  var changes = List<Change>()
  for word in [reference.before, reference.after].filter_map(word => word) {
    match judge(word.direction, numbers.here[own], pointed_to) {
      :holds => {}
      :swap => changes.push(swapped(linked, word))
      :both_sides => problems.push_unique(:both_sides)
    }
  }

  changes
}

// Returns them in order.
fn changes_for(
  linked: Str,
  reference: Reference,
  numbers: Numbers,
  own: Size?,
  edit problems: List<Problem>,
) -> List<Change> {
  labels = reference.labels()
  targets = labels.filter_map(label => target_at(linked, label))
  if targets.size != (if reference.standing.is_renumbered { labels.size } else { 0 }) {
    problems.push(:misread)
  }

  for target in targets {
    if target is :note(note) and not numbers.here.has(note) {
      problems.push_unique(:elsewhere(numbers.homes[note].heading))
    }
  }

  var changes =
    reference.items.filter_map(item => item_change(linked, item, numbers, edit problems))
  if own is some(note) {
    changes.append(direction_changes(linked, reference, numbers, note, edit problems))
  }

  changes.sorted_by(change => change.start)
}

// `at` is a position in the linked text.
pub data Warning { at: Int, message: Text }

// The links for markers are still in `text`.
pub data Rewritten { text: Text, warnings: List<Warning> }

// `own` is the note that the text is in, or none for prose.
pub fn rewrite(linked: Str, numbers: Numbers, own: Size?) -> Rewritten {
  var changes = List<Change>(), warnings = List<Warning>()
  for reference in references.find_all(linked) {
    var problems = List<Problem>()
    own_changes = changes_for(linked, reference, numbers, own, edit problems)
    if not problems.is_empty() {
      inside = own_changes.filter(change => reference.start < change.start < reference.end())
      words = one_line(numbers.relabeled(changed(linked, reference.start, reference.end(), inside)))
      for problem in problems {
        message = "the reference that's now \"{words}\" {problem.message()}"
        warnings.push(Warning { at: reference.start, message })
      }
    }

    changes.append(own_changes)
  }

  var text = changed(linked, 0, linked.size, changes)

  // A source is spelled out on one line, where backticks may pair up around its reference.
  if linked_text.has_reference(text) {
    text = numbers.relabeled(text)
    warnings.push(Warning { at: 0, message: "a reference {Problem.misread.message()}" })
  }

  Rewritten { text, warnings }
}
