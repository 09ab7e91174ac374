// What each note says, whatever its number.
import ./citations { one_line }

pub data Note {
  written: Text,
  meaning: Text,  // Its words with one space between them, so that wrapping makes no difference.
  may_combine: Bool,
}

pub fn read(written: Str) -> Note {
  // Empty notes are still to be written, and needn't turn out the same.
  Note { written, meaning: one_line(written), may_combine: not written.is_blank() }
}
