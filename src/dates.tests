import ./masks

fn date_in(note: Str) -> Text {
  found = find_all(masks.mask_of(note), 0, note.size)
  date = found.first() else return "none"
  "{note[date.start..date.end]}{if date.is_full() { "" } else { " (in part)" }}"
}

test date_in {
  "Times, 4 May 1850, 3."                    => "4 May 1850"
  "Times, May 4, 1850, 3."                   => "May 4, 1850"
  "Times, 31st\u{a0}Dec., 1850."             => "31st\u{a0}Dec., 1850"
  "Times, Sept. 5 1950."                     => "Sept. 5 1950"
  "Times, 4 SEP 1850."                       => "4 SEP 1850"
  "Times, 5 Sept., 2."                       => "5 Sept. (in part)"
  "Times, 5 Sept. He lied."                  => "5 Sept (in part)"
  "Times, May 5, 2."                         => "May 5 (in part)"
  "Review, June 1850, 2."                    => "June 1850 (in part)"
  "Smith, 5 may be wrong."                   => "none"
  "Smith, 5 Marx 1850, 32 March, 4 Ma 1850." => "none"
}
