// Gives references their new labels, in text where each old one has been made a link (links.stet).
import ./citations { one_line }
import ./links { Target }
import ./masks
import ./references { Extent, Item, Reference }

// A note's number in the first chapter that prints it. Chapter 0 has no heading.
pub data Home { number: Int, heading: Str? }

// `here` has the numbers of the section that's being written, and `homes` has every note.
pub data Numbers { here: read Map<Size, Int>, homes: read Map<Size, Home> }

fn Numbers.label(self, target: Target) -> Text {
  match target {
    :note(note) if @here.has(note) => "{@here[note]}"
    :note(note) => "elsewhere-{@homes[note].number}"
    :missing(label) => links.missing_label(label)
  }
}

// The numbers from `low` to `high`, which may be just one.
data Run { low: Int, high: Int }

fn runs_of(numbers: [Int]) -> List<Run> {
  var runs = List<Run>()
  for number in numbers.sorted() {
    if edit runs.last() is some(last) and number <= last.high + 1 {
      last.high = number
    } else {
      runs.push(Run { low: number, high: number })
    }
  }

  runs
}

// Returns the new numbers of a range's notes, unless it's reversed or one of them has none here.
fn Numbers.runs(self, first: Target, last: Target) -> List<Run>? {
  (:note(from), :note(to)) = (first, last) else return none
  if from > to { return none }
  var numbers = List<Int>()
  for note in from..=to { numbers.push(try @here.get(note)) }
  runs_of(numbers)
}

// `joiner` stood between the range's ends. A line break in it is kept, before the last number.
fn range_text(runs: [Run], joiner: Str) -> Text {
  is_wrapped = joiner.has('\n')
  dash = if is_wrapped { references.dash_in(joiner) } else { joiner }
  text = runs
    .map(run => if run.low == run.high { "{run.low}" } else { "{run.low}{dash}{run.high}" })
    .join(", ")
  if not is_wrapped { return text }
  lead = text.trim_end_chars(masks.digits)
  if lead.is_empty() { return "{text}{joiner}{text}" }
  "{lead.trim_end()}{joiner.replace(dash, "")}{text[lead.size..]}"
}

type Problem = elsewhere(Size) | broken_range | misread

fn Problem.message(self, numbers: Numbers) -> Text {
  match self {
    :elsewhere(note) => if numbers.homes[note].heading is some(heading) {
      "leads to a note that's printed in another chapter: {heading}"
    } else {
      "leads to a note that's printed before the first chapter"
    }
    :broken_range => "has a range that's reversed, or has a note that's missing or elsewhere: only its ends are renumbered"
    :misread => "may be misread now that an ibid. is spelled out: check its wording"
  }
}

// Puts `text` in place of `start..end`.
data Change { start: Int, end: Int, text: Text }

fn target_at(linked: Str, label: Extent) -> Target? {
  links.referred_to(linked[label.start..label.end])
}

fn item_change(linked: Str, item: Item, numbers: Numbers, edit problems: List<Problem>) -> Change? {
  first = try target_at(linked, item.first)
  change = Change { start: item.first.start, end: item.end(), text: numbers.label(first) }
  end = item.last else return change
  last = try target_at(linked, end)
  joiner = linked[item.first.end..end.start]
  if numbers.runs(first, last) is some(runs) {
    return Change { ..change, text: range_text(runs, joiner) }
  }

  problems.push(:broken_range)
  Change { ..change, text: "{change.text}{joiner}{numbers.label(last)}" }
}

// Returns them in order.
fn changes_for(
  linked: Str,
  reference: Reference,
  numbers: Numbers,
  edit problems: List<Problem>,
) -> List<Change> {
  labels = reference.labels()
  targets = labels.filter_map(label => target_at(linked, label))
  if targets.size != (if reference.standing.is_renumbered { labels.size } else { 0 }) {
    problems.push(:misread)
  }

  for target in targets {
    if target is :note(note) and not numbers.here.has(note) { problems.push(:elsewhere(note)) }
  }

  reference.items.filter_map(item => item_change(linked, item, numbers, edit problems))
}

// `at` is a position in the linked text.
pub data Warning { at: Int, message: Text }

// The links for markers are still in `text`.
pub data Rewritten { text: Text, warnings: List<Warning> = [] }

pub fn rewrite(linked: Str, numbers: Numbers) -> Rewritten {
  if not links.has_reference(linked) { return Rewritten { text: linked } }
  var text = "", warnings = List<Warning>(), done = 0
  for reference in references.find_all(linked) {
    var problems = List<Problem>()
    start = text.size + reference.start - done
    for change in changes_for(linked, reference, numbers, edit problems) {
      text.add(linked[done..change.start])
      text.add(change.text)
      done = change.end
    }

    if done < reference.end() {
      text.add(linked[done..reference.end()])
      done = reference.end()
    }

    for problem in problems {
      message = "the reference that's now \"{one_line(text[start..])}\" {problem.message(numbers)}"
      warnings.push(Warning { at: reference.start, message })
    }
  }

  text.add(linked[done..])

  // A source is spelled out on one line, where backticks may pair up around its reference.
  if links.has_reference(text) {
    text = links.with_references(text, target => numbers.label(target))
    warnings.push(Warning { at: 0, message: "a reference {Problem.misread.message(numbers)}" })
  }

  Rewritten { text, warnings }
}
