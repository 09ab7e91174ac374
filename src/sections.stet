// Follows the markers in the prose to their notes, and gives each section its plan.
part of renumber

data Marker { line: Int, chapter: Int, label: Str }

// Each section is numbered from 1, and has its own list of notes.
data Section { blocks: [Block], markers: List<Marker>, plan: Plan }

// With `are_hidden`, it returns those that would be markers if they weren't between backticks.
fn markers_in(blocks: [Block], are_hidden: Bool = false) -> List<Marker> {
  var found = List<Marker>()
  for block in blocks {
    :prose(line) = block else continue
    labels = if are_hidden { line.hidden_labels() } else { line.labels() }
    for label in labels {
      found.push(Marker { line: line.number, chapter: line.chapter, label })
    }
  }

  found
}

// A marker that's taken for code keeps its label, which another note would then be given.
pub data HiddenMarker { label: Text, line: Int }

// Backticks in the prose hide a marker that has the label of one of this section's unused notes.
spec fn Draft.hides_marker(self, section: Section) -> Bool {
  any index in section.plan.unused {
    @parts.notes.get(index) is some(note)
      and any marker in markers_in(@parts.blocks, are_hidden: true) { marker.label == note.label }
  }
}

fn Draft.check_hidden_markers(self, sections: [Section]) {
  claim fails == any section in sections { @hides_marker(section) }

  unused = sections.flat_map(section => section.plan.unused)
  labels = Set.of(unused.map(index => "{@parts.notes[index].label}"))
  hidden = markers_in(@parts.blocks, are_hidden: true)
  first = hidden.first_where(marker => labels.has(marker.label)) else return

  // If labels start again, the one to name is in the note's own chapter.
  homes =
    Set.of(unused.map(index => (@parts.notes[index].chapter(), "{@parts.notes[index].label}")))
  named = hidden.first_where(marker => homes.has((marker.chapter, marker.label))) else first
  fail HiddenMarker { label: named.label, line: named.line }
}

fn Draft.candidates(self, marker: Marker) -> [Size] {
  @links.candidates(marker.chapter, marker.label)
}

fn Draft.note_for(self, marker: Marker) -> Size? { @candidates(marker).first() }

// It could lead to two notes that aren't sure to be the same.
spec fn Draft.is_ambiguous(self, marker: Marker) -> Bool {
  found = @candidates(marker)
  found.size > 1 and any note in found { not numbering.are_copies(@notes[note], @notes[found[0]]) }
}

// Returns the note that a marker leads to. There are several if a note was pasted twice, label and
// all, and those are sure to be combined.
fn Draft.follow(self, marker: Marker) -> [Size] {
  claim fails == @is_ambiguous(marker)
  claim if succeeds { result == @candidates(marker) }

  candidates = @candidates(marker)
  are_copies = candidates.all(index => {
    note = @notes[index]
    note.may_combine and note.lean is none and note.meaning == @notes[candidates[0]].meaning
  })

  if candidates.size > 1 and not are_copies { fail @links.ambiguous(marker.label, candidates) }
  candidates
}

spec fn Draft.notes_for(self, markers: [Marker]) -> [Size] {
  markers.filter_map(marker => @note_for(marker))
}

spec fn Draft.may_lead_to(self, markers: [Marker], note: Size) -> Bool {
  any marker in markers { @candidates(marker).has(note) }
}

spec fn Draft.is_cited_by(self, markers: [Marker], cited: [Size]) -> Bool {
  @notes_for(markers).is_prefix_of(cited)
    and (every note in cited { @may_lead_to(markers, note) })
    and every marker in markers {
      not @is_ambiguous(marker) and every note in @candidates(marker) { cited.has(note) }
    }
}

// Returns the note that each marker leads to, if it has one, and then any copies of those.
fn Draft.cited_by(self, markers: [Marker]) -> List<Size> {
  claim fails == any marker in markers { @is_ambiguous(marker) }
  claim if succeeds { @is_cited_by(markers, result) }

  var cited = List<Size>(), copies = Set<Size>()
  for at, marker in markers {
    invariant every earlier in markers[..at] { not @is_ambiguous(earlier) }
    invariant cited == @notes_for(markers[..at])
    invariant every note in cited { @may_lead_to(markers, note) }
    invariant every note in copies { @may_lead_to(markers, note) }
    invariant every earlier in markers[..at] {
      every note in @candidates(earlier) { cited.has(note) or copies.has(note) }
    }

    found = @follow(marker)
    cited.push(found.first() else continue)
    copies.extend(found[1..])
  }

  cited + copies.keys()
}

// Each marker gets the number of its own note. If it could lead to several, they all have that one.
spec fn Draft.keeps_markers(self, section: Section) -> Bool {
  every marker in section.markers {
    every note in @candidates(marker) {
      section.plan.used.has(note)
        and section.plan.leads_to(note, @notes)
        and section.plan.numbers.get(note) == section.plan.numbers.get(@candidates(marker)[0])
    }
  }
}

// A note only counts as used if a marker in the prose leads to it, or one in an earlier used note.
spec fn Draft.uses_no_others(self, section: Section) -> Bool {
  every at, note in section.plan.used {
    @may_lead_to(section.markers, note) or any earlier in section.plan.used[..at] {
      earlier < @inner.size and @inner[earlier].has(note)
    }
  }
}

spec fn Draft.is_planned(self, section: Section) -> Bool {
  opaque
  section.plan.is_sound(@notes, @inner)
    and @keeps_markers(section)
    and @uses_no_others(section)
    and plans.counts_up(@notes_for(section.markers), section.plan.numbers)
}

fn Draft.sections(self, per_chapter: Bool) -> List<Section> {
  claim if succeeds { result.flat_map(section => section.blocks) == @parts.blocks }
  claim if succeeds and not per_chapter { result.size == 1 }
  claim if succeeds {
    every section in result { section.markers == markers_in(section.blocks) }
  }

  claim if succeeds {
    every section in result { @is_planned(section) }
  }

  // No note is lost: it's either used, or kept as unused.
  claim if succeeds {
    every note in 0..@notes.size {
      (any section in result { section.plan.used.has(note) })
        != any section in result { section.plan.unused.has(note) }
    }
  }

  blocks: List<[Block]> = if per_chapter { @parts.chapters() } else { [@parts.blocks[..]] }
  markers = blocks.map(section => markers_in(section))
  cited = markers.map(section => @cited_by(section))
  homes = @parts.notes.map(note => Size(if per_chapter { note.chapter() } else { 0 }))
  planned = plans.plan_book(@notes, @inner, cited, homes)
  var sections = List<Section>()
  for at, plan in planned {
    invariant sections.size == at
    invariant every i, section in sections {
      section.blocks == blocks[i]
        and section.markers == markers[i]
        and identical(section.plan, planned[i])
    }

    section = Section { blocks: blocks[at], markers: markers[at], plan }
    proof follows_plan(self, section, cited[at])
    sections.push(section)
  }

  proof same_blocks(sections, blocks)

  prove every note in 0..@notes.size {
    homes[note] < planned.size
      and planned[homes[note]].unused.has(note) != any plan in planned { plan.used.has(note) }
  }

  sections
}

proof fn same_blocks(sections: [Section], blocks: [[Block]]) {
  require sections.size == blocks.size,
    every at, section in sections { section.blocks == blocks[at] }
  claim sections.flat_map(section => section.blocks) == blocks.flat_map(chapter => chapter)

  if sections.size > 0 {
    same_blocks(sections[..sections.size - 1], blocks[..blocks.size - 1])
  }
}

proof fn follows_plan(draft: Draft, section: Section, cited: [Size]) {
  require draft.is_cited_by(section.markers, cited),
    section.plan.is_for(cited, draft.inner),
    section.plan.is_sound(draft.notes, draft.inner)
  claim draft.is_planned(section)

  prove every marker in section.markers {
    every note in draft.candidates(marker) { section.plan.used.has(note) }
  }
}
