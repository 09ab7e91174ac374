// The command: reads a file, writes it renumbered, and lists its notices on standard error.
import cli
import io
import printf
import system
import ./chapters
import ./layout
import ./links
import ./renumber { Notice, Settings }

// Puts the footnotes of a text file back in reading order.
// A marker looks like [^3a], and its note is a line that begins with [^3a]:
data Options {
  file: cli.FileOrDash?,  // the text to read, or else standard input
  output: cli.File?,  // write to this file, which may be FILE itself, instead of printing
  per_chapter: Bool,  // start again from 1 in each chapter, and put its notes with it
  chapter_level: chapters.Level = 1,  // headings with up to N #s begin chapters
  references: Bool,  // also renumber references such as (n 3) and "see note 3"
}

Options is cli.Cli { file as "FILE", output as "-o --output OUT" }

table Exit        | code: u8 {
  done            | 0
  needs_attention | 1
  refused         | 2
  write_failed    | 3
}

// Nothing is written unless the whole job succeeded, and then only by a save that's all or nothing.
claim never uses files except [files.read, io.save_or_print]
claim before io.save_or_print(_, _) { renumber.renumber returned _ }

// Lines are found by their line feeds, so a file that has only carriage returns would be misread.
claim before renumber.renumber(file, _) { file.has('\n') or not file.has('\r') }

type Failure { exit: Exit, message: Text }

fn read_input(file: cli.FileOrDash?, name: Str) -> Text {
  bytes = io.reader_or_stdin(file?.path()).read_all() catch e {
    fail Failure { exit: :refused, message: "{e}" }
  }

  // UTF-16 can pass for UTF-8, but for its zero bytes.
  not_text = Failure { exit: :refused, message: "{name} isn't UTF-8 text" }
  text = bytes.utf8() else fail not_text
  if text.has(0) { fail not_text }
  if text.has('\r') and not text.has('\n') {
    reason = "has line endings that are a carriage return alone: save it with LF or CR LF"
    fail Failure { exit: :refused, message: "{name} {reason}" }
  }

  text
}

fn print_notices(name: Str, notices: [Notice]) {
  for notice in notices {
    kind = if notice.needs_attention { "warning: " } else { "" }
    io.print_error(printf.replace_control_chars("{name}:{notice.line}: {kind}{notice.message}"))
  }
}

fn run(options: Options) -> Exit {
  // The result is written, its notices are passed on, and the exit code says if any is a warning.
  claim if succeeds {
    io.save_or_print returned _ and any renumber.renumber(_, _) returned outcome {
      print_notices(notices: outcome.notices) called
        and result
          == if outcome.notices.any(notice => notice.needs_attention) {
            :needs_attention
          } else {
            :done
          }
    }
  }

  name: Text = options.file?.file()?.text() else "stdin"
  input = read_input(options.file, name)
  settings = Settings {
    per_chapter: options.per_chapter,
    chapter_level: options.chapter_level,
    references: options.references,
  }

  outcome = renumber.renumber(input, settings) catch e {
    reason = match e {
      links.Ambiguous(marker) => {
        notes = "the note on line {marker.first_line} or the one on line {marker.second_line}"
        if marker.is_reference {
          "the reference to note {marker.label} could lead to {notes}"
        } else {
          "marker [^{marker.label}] could lead to {notes}"
        }
      }
      renumber.HiddenMarker(marker) => {
        hidden = "backticks hide marker [^{marker.label}] on line {marker.line}"
        advice = "put a backslash before a TeX quote, and keep each code span on one line"
        "{hidden}, so its note would be unused: {advice}"
      }
      layout.TangledFence(fence) => {
        advice = "close every fence, and leave a blank line after the notes"
        "code in a note, as on line {fence.line}, would run into other text if it moved: {advice}"
      }
    }

    fail Failure { exit: :refused, message: "{name}: {reason}" }
  }

  io.save_or_print(options.output?.path(), add => add(outcome.text)) catch e {
    fail Failure { exit: :write_failed, message: "couldn't write the output: {e}" }
  }

  print_notices(name, outcome.notices)
  if outcome.notices.any(notice => notice.needs_attention) { :needs_attention } else { :done }
}

fn main() -> u8 {
  // Scripts rely on these numbers. `--help` exits with 0 too.
  claim (result == 0) == (run returned :done or cli.report returned 0)
  claim (result == 1) == (run returned :needs_attention)

  options = cli.read<Options>("footnotes") catch e { return cli.report(e) }
  exit = run(options) catch Failure(failure) {
    return io.report(failure.exit.code, "footnotes: {system.unquoted_line(failure.message)}")
  }

  exit.code
}
