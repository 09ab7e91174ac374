// These tests run the real main on a simulated machine.
import server/scenarios {
  CommandResult, check_all_or_nothing, check_concurrent, read_file, run_command, write_file,
}

const draft = "A[^7] B[^1]\n\n[^1]: b\n[^7]: a\n"
const mended = "A[^1] B[^2]\n\n[^1]: a\n[^2]: b\n"

fn with_tool(scene: fn()) {
  scenarios.run(main, autostart: false, files: [("in", draft)], scene)
}

fn refusal(message: Str) -> CommandResult {
  CommandResult { exit_code: 2, stderr: "footnotes: {message}\n" }
}

test "reads a file or standard input, and prints or saves" with scenarios {
  with_tool(() => {
    expect run_command("in") == CommandResult { stdout: mended }
    expect run_command("", input: draft) == CommandResult { stdout: mended }
    expect run_command("- -o out", input: draft) == CommandResult {}
    expect read_file("out") == mended and read_file("in") == draft
    expect run_command("in -o in") == CommandResult {}
    expect read_file("in") == mended
  })
}

test "the example in README.md runs as shown" with scenarios {
  book = """
    Wages fell.[^1] The owners denied it,[^7] but the inspectors agreed.[^3a]

    [^1]: Smith, *Mills*, p. 45.
    [^3a]: Ibid., p. 52.
    [^5]: Lee, *Looms*, p. 2.
    [^7]: Jones, *Owners*, p. 9.

    """
  stdout = """
    Wages fell.[^1] The owners denied it,[^2] but the inspectors agreed.[^3]

    [^1]: Smith, *Mills*, p. 45.
    [^2]: Jones, *Owners*, p. 9.
    [^3]: Smith, *Mills*, p. 52.
    [^4]: Lee, *Looms*, p. 2.

    """
  stderr = """
    draft.md:4: note [^3a], now [^3], is spelled out: Smith, *Mills*, p. 52.
    draft.md:5: warning: note [^5] is unused, and is kept as [^4]

    """
  with_tool(() => {
    write_file("draft.md", book)
    expect run_command("draft.md") == CommandResult { exit_code: 1, stdout, stderr }
  })
}

test "warnings go to standard error, and the exit code is 1" with scenarios {
  with_tool(() => {
    expect run_command("", input: "A[^x]\n") == CommandResult {
      exit_code: 1,
      stdout: "A[^x]\n",
      stderr: "stdin:1: warning: marker [^x] has no note\n",
    }
  })
}

test "input that can't be used is refused, and nothing is written" with scenarios {
  with_tool(() => {
    expect run_command("x") == refusal("\"x\": no such file or folder")
    expect run_command("-o in", input: [0xff]) == refusal("stdin isn't UTF-8 text")
    expect run_command("-o in", input: ['A', 0]) == refusal("stdin isn't UTF-8 text")
    write_file("twice", "[^1]\n[^1]: a\n[^1]: b\n")
    expect run_command("twice -o in")
      == refusal("twice: marker [^1] could lead to the note on line 2 or the one on line 3")
    write_file("fence", "[^1]: a\n    ~~~\n    ~~~\n\n~~~\n[^2]: b\n")
    reason = "code in a note, as on line 2, would run into other text if it moved"
    expect run_command("fence -o in")
      == refusal("fence: {reason}: close every fence, and leave a blank line after the notes")
    expect read_file("in") == draft
  })
}

test "nothing is printed if a marker could lead to two notes" with scenarios {
  book = "A.[^1]\n\n[^1]: Smith, *Mills*, 45.\n[^1]: Jones, *Owners*, 9.\n"
  with_tool(() => {
    expect run_command("", input: book)
      == refusal("stdin: marker [^1] could lead to the note on line 3 or the one on line 4")
  })
}

test "a file is refused if backticks hide the marker of a note" with scenarios {
  book =
    "They were `dark'[^1] and `damp'.[^2]\n\n[^1]: Smith, *Mills*, 45.\n[^2]: Jones, *Owners*, 9.\n"
  with_tool(() => {
    write_file("in", book)
    reason = "backticks hide marker [^1] on line 1, so its note would be unused"
    expect run_command("in -o in") == refusal(
      "in: {reason}: put a backslash before a TeX quote, and keep each code span on one line"
    )
    expect read_file("in") == book
  })
}

fn old_line_endings(name: Str) -> CommandResult {
  refusal("{name} has line endings that are a carriage return alone: save it with LF or CR LF")
}

test "a file whose lines end in a carriage return alone is refused" with scenarios {
  book = "a[^2] b[^1]\r\r[^1]: Smith, *Mills*, 45.\r[^2]: Jones, *Owners*, 9.\r"
  with_tool(() => {
    write_file("in", book)
    expect run_command("in -o in") == old_line_endings("in")
    expect read_file("in") == book
  })
}

test "whatever its line endings, a file is mended or is left untouched" with scenarios {
  ending = each("\n", "\r\n", "\r")
  mark = each("", "\u{feff}")
  last = each("", ending)
  book = mark + draft.trim_end().replace("\n", ending) + last
  with_tool(() => {
    write_file("in", book)
    outcome = run_command("in -o in")
    if ending == "\r" {
      expect outcome == old_line_endings("in") and read_file("in") == book
    } else {
      expect outcome == CommandResult {}
      expect read_file("in") == mark + mended.trim_end().replace("\n", ending) + last
    }
  })
}

test "the exit code is 3 if the output can't be written" with scenarios {
  with_tool(() => { expect run_command("in -o nowhere/out").exit_code == 3 })
}

test "whatever fails, a file that's rewritten is the old one or the new one" with scenarios {
  with_tool(() => check_all_or_nothing("in -o in"))
}

table Concurrent | arguments: Str {
  read           | "in"
  rewrite        | "in -o in"
}

test "two commands at once act as if one ran after the other" (
  first: Concurrent,
  second: Concurrent,
) with scenarios {
  with_tool(() => check_concurrent(first.arguments, second.arguments))
}

test "--references renumbers references, or refuses one that could lead to two notes"
    with scenarios {
  with_tool(() => {
    expect run_command("--references", input: "(n 7) {draft}")
      == CommandResult { stdout: "(n 1) {mended}" }
    expect run_command("--references", input: "(n 1)\n[^1]: a\n[^1]: b\n") == refusal(
      "stdin: the reference to note 1 could lead to the note on line 2 or the one on line 3"
    )
  })
}

test "numbers restart at headings of the chosen level" with scenarios {
  book = "## A\n[^1]\n\n## B\n[^2]\n\n[^1]: a\n[^2]: b\n"
  with_tool(() => {
    expect run_command("--per-chapter --chapter-level 2", input: book)
      == CommandResult { stdout: "## A\n[^1]\n\n[^1]: a\n\n## B\n[^1]\n\n[^1]: b\n" }
    hint =
      "stdin:1: the markers are all in one chapter: if they shouldn't be, try --chapter-level\n"
    expect run_command("--per-chapter", input: book) == CommandResult { stdout: book, stderr: hint }
    expect run_command("--chapter-level 7", input: book).exit_code == 2
  })
}

test "each of those chapters gets the notes that it uses, with no ibid. at its start"
    with scenarios {
  (smith, jones) = ("Smith, *Mills*", "Jones, *Owners*, 9.")
  book = "## Wages\n\nA.[^1] B.[^3]\n\n## Hours\n\nC.[^2] D.[^3]\n\n"
    + "[^1]: {smith}, 45.\n[^2]: Ibid., 52.\n[^3]: {jones}\n"
  with_tool(() => {
    expect run_command("--per-chapter --chapter-level 2", input: book) == CommandResult {
      stdout: "## Wages\n\nA.[^1] B.[^2]\n\n[^1]: {smith}, 45.\n[^2]: {jones}\n\n"
        + "## Hours\n\nC.[^1] D.[^2]\n\n[^1]: {smith}, 52.\n[^2]: {jones}\n",
      stderr: "stdin:10: note [^2], now [^1], is spelled out: {smith}, 52.\n",
    }
  })
}
