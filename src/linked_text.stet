// Notes are compared and copied, so while they're worked on, each marker or reference in them is a
// link that doesn't depend on labels. A link stands between two zero bytes, since a file has none
// of its own. Only this module reads or writes that form, in a text or in its mask:
//
//   \012\0   a marker that leads to the note at position 12
//   \0r12\0  a reference's label that does
//   \0m9a\0  a reference's label, 9a, that has no note
import ./markers

// Where a reference's label leads. One that has no note holds its old label.
pub type Target = note(Size) | missing(Str)

pub fn marker_link(note: Size) -> Text { "\0{note}\0" }

pub fn reference_link(target: Target) -> Text {
  match target {
    :note(note) => "\0r{note}\0"
    :missing(label) => "\0m{label}\0"
  }
}

// Whether a link begins or ends with this byte. A marker ends a clause as punctuation does, so the
// readers of a place stop at one.
pub fn is_edge(byte: u8?) -> Bool { byte == 0 }

// It's at `start..end`, with its zero bytes.
data Link { start: Int, end: Int, is_reference: Bool }

// `start` mustn't be inside a link.
fn link_at(linked: [u8], start: Int) -> Link? {
  if not is_edge(linked.get(start)) { return none }
  end = start + (try linked[start + 1..].find(0)) + 2
  Link { start, end, is_reference: linked[start + 1] is 'r' | 'm' }
}

// The links that come after `done`, in order.
type LinksIn { linked: [u8], done: Int = 0 }

LinksIn is Iterator {
  fn next(edit self) -> Link? {
    start = @done + (try @linked[@done..].find(0))
    link = link_at(@linked, start) else panic("a link is never cut in two")
    @done = link.end
    link
  }
}

fn links_in(linked: [u8]) -> LinksIn { LinksIn { linked } }

fn position_in(number: Str) -> Size { Size(number.to_int() else panic("a link holds a position")) }

// Returns the note that a marker's link leads to.
fn Link.note(self, linked: Str) -> Size { position_in(linked[@start + 1..@end - 1]) }

// The same for a reference's.
fn Link.target(self, linked: Str) -> Target {
  rest = linked[@start + 2..@end - 1]
  if linked[@start + 1] == 'r' { :note(position_in(rest)) } else { :missing(rest) }
}

// Returns where a reference's link ends. `start` mustn't be inside a link.
pub fn reference_end(linked: [u8], start: Int) -> Int? {
  link = try link_at(linked, start)
  if link.is_reference { link.end } else { none }
}

// Returns none for a reference's label that isn't a link.
pub fn referred_to(label: Str) -> Target? { (try link_at(label, 0)).target(label) }

pub fn has_reference(linked: [u8]) -> Bool { links_in(linked).any(link => link.is_reference) }

// Whether it ends with parentheses that have a reference, as "Smith (n 1)" does.
pub fn ends_with_reference(linked: [u8]) -> Bool {
  inside = linked.strip_suffix(")") else return false
  open = inside.find_last_where(byte => byte is '(' | ')') else return false
  has_reference(inside[open..])
}

// Returns the words that lead up to each reference's link, from the link before it.
pub fn before_references(linked: [u8]) -> List<[u8]> {
  var found = List<[u8]>(), done = 0
  for link in links_in(linked) {
    if link.is_reference { found.push(linked[done..link.start]) }
    done = link.end
  }

  found
}

// Returns where the markers lead. A reference isn't an appearance.
pub fn targets_in(linked: Str) -> List<Size> {
  links_in(linked).filter_map(link => if link.is_reference { none } else { link.note(linked) })
}

fn with_links_replaced(linked: Str, replacement: fn(Link) -> Text) -> Text {
  var text = "", done = 0
  for link in links_in(linked) {
    text.add(linked[done..link.start])
    text.add(replacement(link))
    done = link.end
  }

  text + linked[done..]
}

// Turns references' links back into labels.
pub fn with_references(linked: Str, label: fn(Target) -> Text) -> Text {
  with_links_replaced(linked, link => {
    if link.is_reference { label(link.target(linked)) } else { linked[link.start..link.end] }
  })
}

// Turns the links that are left after that back into markers, given the new number of each note.
pub fn with_markers(linked: Str, numbers: Map<Size, Int>) -> Text {
  with_links_replaced(linked, link => "[^{numbers[link.note(linked)]}]")
}

// Leaves out the markers, whether they're links or have no note.
pub fn without_markers(linked: Str) -> Text {
  var text = "", done = 0
  for link in links_in(linked) {
    add_words(edit text, linked[done..link.start])
    if link.is_reference { text.add(linked[link.start..link.end]) }
    done = link.end
  }

  add_words(edit text, linked[done..])
  text
}

fn add_words(edit text: Text, unlinked: Str) {
  for piece in markers.split(unlinked) {
    if piece is :words(words) { text.add(words) }
  }
}
