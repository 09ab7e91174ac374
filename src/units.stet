// Divides a page such as "ch. 2, §4" into its units, and decides which of them an ibid. keeps.
import ./masks
import ./page_lists
import ./pinpoints
import ./scanning { letters }
import ./unit_labels { Kind }
import ./worded_places

// `joiner` is what stands between it and the next unit, such as ", ".
pub data Unit { kind: Kind, words: Text, joiner: Text = "" } where not words.is_empty()

pub fn text_of(units: [Unit]) -> Text {
  claim result == units.flat_map(unit => unit.words.bytes + unit.joiner.bytes)

  units.map(unit => unit.words + unit.joiner).join("")
}

// Returns the label that an item begins with, in small letters.
fn label_of(item: [u8]) -> Text {
  rest = item[pinpoints.skip_at(item, 0)..]
  for sign in unit_labels.signs {
    if rest.starts_with(sign) { return sign }
  }

  rest[..rest.skip(0, letters)].lower_ascii().utf8_lossy()
}

// Returns the kind of unit that an item begins, or none if it's more of the unit before.
fn kind_begun(item: [u8], may_be_page: Bool) -> Kind? {
  if unit_labels.kinds.get(label_of(item)) is some(kind) { return kind }
  if pinpoints.is_bracketed(item, 0) { return :other }
  if may_be_page { :page } else { none }
}

// `page` is what places.stet read as a page, on one line.
pub fn split(page: Str) -> List<Unit> {
  if page.is_empty() { return [] }
  mask = masks.mask_of(page)
  items = page_lists.items_in(mask)
  if items.is_empty() {
    return [
      Unit {
        kind: if worded_places.has_number(page, mask) { :other } else { :title },
        words: page,
      },
    ]
  }

  var units = List<Unit>(), done = 0, may_be_page = true, has_page = false
  for (start, end) in items {
    item = mask[start..end]
    is_set_off = start == 0 or mask[done..start].trim_end() == ",".bytes
    if kind_begun(item, may_be_page and is_set_off) is some(kind) {
      if edit units.last() is some(last) { last.joiner = page[done..start] }
      units.push(Unit { kind, words: page[start..end] })
      has_page = has_page or kind == :page
    } else {
      units[units.size - 1].words.add(page[done..end])
    }

    may_be_page = not has_page and unit_labels.before_page.has(label_of(item))
    done = end
  }

  units[units.size - 1].words.add(page[done..])
  units
}

// In "s 3 and sch 1", the section isn't a larger unit. It's another place.
fn Unit.ends_place(self) -> Bool { @joiner.contains("and") or @joiner.has('&') }

fn may_stand_for(one: Kind, other: Kind) -> Bool {
  (one, other) is (:sign, :section | :paragraph) | (:section | :paragraph, :sign)
}

// Returns the position of the unit that a new one of this kind replaces.
fn replaced_by(kind: Kind, before: [Unit]) -> Size? {
  if kind is :title | :other { return none }
  if before.find_where(unit => unit.kind == kind) is some(at) { return at }

  // After "sec. 1, art. 6", a § is the article's.
  if kind == :sign and before.last()?.kind == :article { return none }
  before.find_last_where(unit => may_stand_for(kind, unit.kind))
}

// Whether a unit that a place lacks is added to it, given the kind of its last unit.
table narrows(kind: Kind, last: Kind) -> Bool {
  :column or :line  | :page                 => true
  :sign or :section | :chapter              => true
  :sign             | :article              => true
  :paragraph        | :schedule or :article => true
  _                 | _                     => false
}

fn last_place(units: [Unit]) -> [Unit] {
  units[(units.find_last_where(unit => unit.ends_place()) else -1) + 1..]
}

// Leaves out any chapter, and its sections and paragraphs.
fn without_chapter(units: [Unit]) -> List<Unit> {
  at = units.find_where(unit => unit.kind == :chapter) else return copy units
  units[..at]
    + units[at..].filter(unit => unit.kind is not :chapter | :section | :sign | :paragraph)
}

// Returns the units of `before` that stay when an ibid. begins with one of this kind.
fn kept_above(kind: Kind, before: [Unit]) -> List<Unit> {
  // If the place has such a unit, all that stand before it stay, but a new page drops a chapter and
  // the sections and paragraphs after it.
  claim if kind is not :title | :other
      and before.find_where(unit => unit.kind == kind) is some(at)
      and not before[..at].any(unit => unit.ends_place()) {
    if kind == :page and before[..at].find_where(unit => unit.kind == :chapter) is some(chapter) {
      result
        == before[..chapter] + before[chapter..at].filter(
          unit => unit.kind is not :chapter | :section | :sign | :paragraph
        )
    } else {
      result == before[..at]
    }
  }

  // If it has none, nor a § that may stand for one, a smaller unit is added to all of it. Any other
  // but a note replaces it.
  claim if before.last() is some(last)
      and kind != :note
      and not before.any(
        unit => unit.kind == kind or may_stand_for(kind, unit.kind) or unit.ends_place()
      ) {
    if (kind is :column | :line and last.kind == :page)
        or (kind is :sign | :section and last.kind == :chapter)
        or (kind == :sign and last.kind == :article)
        or (kind == :paragraph and last.kind is :schedule | :article) {
      result == before
    } else {
      result.is_empty()
    }
  }

  // A place that ends in an article loses nothing to a §, unless it has one already.
  claim if kind == :sign
      and before.last()?.kind == :article
      and not before.any(unit => unit.kind == :sign or unit.ends_place()) {
    result == before
  }

  // No unit is made up, and an old number never goes along with the one that replaces it.
  claim every unit in result { before.has(unit) and unit.kind != kind }

  if replaced_by(kind, before) is some(at) {
    above = last_place(before[..at])
    return if kind == :page { without_chapter(above) } else { copy above }
  }

  // A note only narrows down what has already been given.
  if kind == :note { return copy before }
  if before.last() is some(last) and narrows(kind, last.kind) {
    copy last_place(before)
  } else {
    []
  }
}

// `units` are those of `above`, however they're joined, and then `given`.
spec fn are_joined(units: [Unit], above: [Unit], given: [Unit]) -> Bool {
  units.size == above.size + given.size
    and units[above.size..] == given
    and every at, unit in above {
      units[at].kind == unit.kind and units[at].words == unit.words
    }
}

// Returns the place that an ibid. means, if it gives the units `given` after a note on `before`.
pub fn within(before: [Unit], given: [Unit]) -> List<Unit> {
  claim if given.first() is some(first) {
    are_joined(result, kept_above(first.kind, before), given)
  } else {
    result == before
  }

  first = given.first() else return copy before
  var units = kept_above(first.kind, before)
  if edit units.last() is some(last) and (last.joiner.is_empty() or first.words[0].is_digit()) {
    last.joiner = ", "
  }

  units + given
}

// After "p. 2, col. 1, p. 3, col. 4", "Ibid., col. 5" could be on either page. Returns the last
// unit that could have been kept in place of one that was.
pub fn rival(before: [Unit], given: [Unit]) -> Unit? {
  kind = (try given.first()).kind
  at = try replaced_by(kind, before)
  kept = Set.of(kept_above(kind, before).map(unit => unit.kind))
  copy try before[at..].last_where(unit => kept.has(unit.kind))
}
