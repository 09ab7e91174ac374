// With --references, follows each reference to its note, and lists those that have to be checked.
part of renumber

// Returns the note that a reference's label leads to, which is found as a marker's would be.
fn referred_note(marker: Marker, targets: Links, edit notices: List<Notice>) -> Target {
  claim if targets.candidates(marker.chapter, marker.label).first() is some(first) {
    result == :note(first)
  } else {
    result is :missing(_)
  }

  // There's a warning at its line just if a marker there would get one.
  claim if finds_own_note(marker, targets) {
    notices == old notices
  } else {
    notices.size == old notices.size + 1
      and notices.last() is some(notice)
      and notice.needs_attention
      and notice.line == marker.line
  }

  if warning_for(marker, targets, :reference) is some(warning) { notices.push(warning) }
  index =
    targets.candidates(marker.chapter, marker.label).first() else return :missing(marker.label)
  :note(index)
}

// Makes a link of each label that's to be renumbered. `check` fails if its note is in doubt.
fn link_references<E>(
  passage: Passage,
  targets: Links,
  edit notices: List<Notice>,
  check: fn(Marker) fails E,
) -> Text {
  text = passage.text
  var linked = "", done = 0
  for reference in references.find_all(text) {
    if reference.standing.warning is some(warning) {
      words = one_line(text[reference.start..reference.end()])
      line = passage.line_at(reference.start)
      notices.push(Notice { line, message: "the reference \"{words}\" {warning}" })
    }

    if not reference.standing.is_renumbered { continue }
    for extent in reference.labels() {
      label = text[extent.start..extent.end]
      marker = Marker { line: passage.line_at(extent.start), chapter: passage.chapter, label }
      check(marker)
      linked.add(text[done..extent.start])
      linked.add(linked_text.reference_link(referred_note(marker, targets, edit notices)))
      done = extent.end
    }
  }

  linked + text[done..]
}

// `text` is the note's, with its markers linked.
fn link_note(note: manuscript.Note, text: Str, targets: Links, edit notices: List<Notice>) -> Text {
  link_references(Passage(text, note.lines[0]), targets, edit notices, marker => {
    _ = targets.find(marker.chapter, marker.label)
  }) catch e {
    fail links.Ambiguous { ..e, is_reference: true }
  }
}

// Returns the runs of lines that neither a note nor a new chapter comes between.
fn runs_of_prose(blocks: [Block]) -> List<List<Line>> {
  blocks
    .chunks_by(block => block.line()?.chapter)
    .map(run => run.filter_map(block => block.line()))
    .filter(run => not run.is_empty())
}

fn homes_in(sections: [Section]) -> Map<Size, Home> {
  var homes = Map<Size, Home>()
  for at, section in sections {
    first_line = if at == 0 { none } else { section.blocks[0].line() }
    heading = first_line.map(line => line.text.trim_start_chars("#").trim())
    for note, number in section.plan.numbers {
      if not homes.has(note) { homes[note] = Home { number, heading } }
    }
  }

  homes
}

// Returns each line of the prose whose references change, by its number.
fn Draft.repoint_prose(
  self,
  blocks: [Block],
  numbers: Numbers,
  edit notices: List<Notice>,
) -> Map<Int, Text> {
  var changed = Map<Int, Text>()
  for run in runs_of_prose(blocks) {
    text = run.map(line => line.text).join("")
    linked = link_references(Passage(text, run[0]), @links, edit notices, marker => {
      _ = @follow(marker)
    }) catch e {
      fail links.Ambiguous { ..e, is_reference: true }
    }

    rewritten = repointing.rewrite(linked, numbers, own: none)
    notices.append(at_lines(rewritten.warnings, Passage(linked, run[0])))
    for at, line in rewritten.text.split_inclusive('\n') {
      if line != run[at].text { changed[run[at].number] = line }
    }
  }

  changed
}

fn at_lines(warnings: [repointing.Warning], passage: Passage) -> List<Notice> {
  warnings.map(warning => Notice { line: passage.line_at(warning.at), message: warning.message })
}

// `linked` is a note as it's written, or as it's spelled out.
fn Draft.reference_warnings(self, note: Size, linked: Str, numbers: Numbers) -> List<Notice> {
  warnings = repointing.rewrite(linked, numbers, note).warnings
  at_lines(warnings, Passage(linked, @parts.notes[note].lines[0]))
}

// A reference is listed at the line where it was written, even if its note has been combined. One
// that came with an ibid.'s source is listed at that ibid. too.
fn Draft.list_references(self, plan: Plan, numbers: Numbers, edit notices: List<Notice>) {
  for index, number in plan.numbers {
    note = @notes[index]
    written = @reference_warnings(index, note.written, numbers)
    notices.extend(written)
    if note.lean is none or plan.printed[number - 1] != (Entry { note: index, keeps_ibid: false }) {
      continue
    }

    said = Set.of(written.map(notice => notice.message))
    spelled = @reference_warnings(index, note.spelled, numbers)
    notices.append(spelled.filter(notice => not said.has(notice.message)))
  }
}

// What the sections need to write their references. `prose` has the lines that change, by number.
data Repointed { homes: Map<Size, Home> = Map(), prose: Map<Int, Text> = Map() }

fn Draft.repoint(self, sections: [Section], edit notices: List<Notice>) -> Repointed {
  homes = homes_in(sections)
  var prose = Map<Int, Text>()
  for section in sections {
    numbers = Numbers { here: section.plan.numbers, homes }
    for number, line in @repoint_prose(section.blocks, numbers, edit notices) {
      prose[number] = line
    }

    @list_references(section.plan, numbers, edit notices)
  }

  Repointed { homes, prose }
}
