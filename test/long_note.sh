#!/bin/sh
# Runs the built program, $PROGRAM, on notes with 200,000 items each. One takes under a second, but
# would take many minutes if the time were quadratic.
set -eu

# Takes the note's first words, an item to repeat, its last words, and perhaps an option. The
# program has to exit with $expected_code.
expected_code=0
try_note() {
  printf 'A[^1]\n\n[^1]: %s' "$1" > book
  awk -v item="$2" 'BEGIN { for (n = 0; n < 200000; n++) printf "%s", item }' >> book
  printf '%s\n' "$3" >> book
  code=0
  timeout 60 "$PROGRAM" ${4-} book > out 2> notices || code=$?
  [ $code = $expected_code ] || { echo "exited with $code, or was too slow, on: $1$2$2...$3"; exit 1; }
  cmp book out
}

# Lists that never end as a page.
try_note 'Smith, ' '4, ' '4 people died.'
try_note 'Smith, ' '2:4, ' '4 people died.'
try_note 'Smith, ' 'ch. 4, ' 'ch. 4 applies.'
try_note 'Act, ' 's 3, ' 's 3 applies.'
try_note 'Act, s ' '3(1), ' '3 applies.'
try_note 'A v B ' '[47], ' '[47] applies.'

# A place with a great many units.
try_note 'Smith, ' 'ch. 2, §4, ' 'p. 4.'

# A great many full stops and commas that may count in comparing notes.
try_note 'Smith ' 'V. I. ' 'Lenin.'
try_note 'Smith, p. 1' ',204' '.'
try_note 'Act, s 3' '(1), ' '(2).'
try_note 'Smith, https://' 'a.' 'example.'

# A great many volumes, initials and dates in figures.
try_note 'Smith, ' '12, p. 4, ' '12, p. 4.'
try_note 'Smith, ' 'P. 1963, ' '4.'
try_note 'Smith, ' '4.5.1850, ' '4 people died.'

# A sentence that goes on and on after its page, and a long DOI.
try_note 'Diary, p. 4, ' 'J. St. Ives (my emphasis), www.a.example ' 'too.'
try_note 'Diary, p. 4, on' '.' ' Leeds.'
try_note 'Smith, p. 4, doi:10.1000/' 'a(1).' 'b.'

# A great many signals in italics, and one with a great many words.
try_note 'Smith, 4. ' '*But see* Lee; *Accord*, ' 'too.'
try_note '*See* ' '*also* ' 'Smith, 4.'

# Quotes and italics that never close.
try_note 'In the ' "'90s " 'pay fell.'
try_note 'Smith ' '“a *b ' 'c.'

# A great many references, a long list in one, and a long way to the first.
try_note 'A ' '(n 1) 4; B, supra note 1, at 4 n. 2; C ' 'too.' --references
try_note 'See nn ' '1, ' '1.' --references
try_note 'Smith, ' '4, ' '4 people (n 1).' --references
try_note 'Smith ' "“a *b 'c) " '(n 1).' --references

# These are warned of: shorthand in its signal's italics, and a direction before a page.
expected_code=1
try_note 'Smith, 4. ' '*See id.* at 5; ' 'too.'
try_note 'Smith, 4. ' '<i>See ibid.</i> at 5; ibid.</em> ' 'too.'
try_note 'So ' "in 1850; lee's *own* May 1850; " 'Jones 1985; ibid., 4.'
try_note 'On pay, ' '*see supra* p. 4 n. 2; ' 'too.' --references
try_note 'See above, pp. ' '4, ' '4 n. 1.' --references
