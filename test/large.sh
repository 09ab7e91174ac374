#!/bin/sh
# Runs the built program, $PROGRAM, on a book of 100,000 notes whose markers are in reverse order.
set -eu

count=100000

# Every second note is an ibid., and each is parted from its source.
awk -v count=$count 'BEGIN {
  for (n = count; n >= 1; n--) printf "A sentence.[^%d]\n\n", n
  for (n = 1; n <= count; n += 2) {
    printf "[^%d]: Author%d, *A Title* (London, 1990), p. 4.\n", n, n
    printf "[^%d]: Ibid., p. 5.\n", n + 1
  }
}' > book

awk -v count=$count 'BEGIN {
  for (n = 1; n <= count; n++) printf "A sentence.[^%d]\n\n", n
  for (n = 1; n <= count; n += 2) {
    printf "[^%d]: Author%d, *A Title* (London, 1990), p. 5.\n", n, count - n
    printf "[^%d]: Author%d, *A Title* (London, 1990), p. 4.\n", n + 1, count - n
  }
}' > expected

"$PROGRAM" book > out 2> notices
cmp expected out
test "$(grep -c 'is spelled out' notices)" = $((count / 2))

# The same again, with volumes, dates and sections.
awk -v count=$count 'BEGIN {
  for (n = count; n >= 1; n--) printf "A sentence.[^%d]\n\n", n
  for (n = 1; n <= count; n += 5) {
    printf "[^%d]: *Paper %d*, ii. 4.\n", n, n
    printf "[^%d]: Ibid., 5 May 1850, p. 2.\n", n + 1
    printf "[^%d]: Ibid., 7.\n", n + 2
    printf "[^%d]: Act %d of 1998, s 3(1).\n", n + 3, n
    printf "[^%d]: ibid s 4.\n", n + 4
  }
}' > book

awk -v count=$count 'BEGIN {
  for (n = 1; n <= count; n++) printf "A sentence.[^%d]\n\n", n
  for (n = 1; n <= count; n += 5) {
    old = count - n - 3
    printf "[^%d]: Act %d of 1998, s 4.\n", n, old
    printf "[^%d]: Act %d of 1998, s 3(1).\n", n + 1, old
    printf "[^%d]: *Paper %d*, ii, 5 May 1850, 7.\n", n + 2, old
    printf "[^%d]: Ibid., 5 May 1850, p. 2.\n", n + 3
    printf "[^%d]: *Paper %d*, ii. 4.\n", n + 4, old
  }
}' > expected

"$PROGRAM" book > out 2> notices
cmp expected out

# With a signal in italics, a volume in figures and words after the page, which are warned of.
awk -v count=$count 'BEGIN {
  for (n = count; n >= 1; n--) printf "A sentence.[^%d]\n\n", n
  for (n = 1; n <= count; n += 2) {
    printf "[^%d]: *But see* Smith, P. 1990, *Diary %d*, 12, p. 4, Smith Papers.\n", n, n
    printf "[^%d]: Ibid., 5.\n", n + 1
  }
}' > book

awk -v count=$count 'BEGIN {
  for (n = 1; n <= count; n++) printf "A sentence.[^%d]\n\n", n
  for (n = 1; n <= count; n += 2) {
    source = "Smith, P. 1990, *Diary " (count - n) "*, 12"
    printf "[^%d]: %s, p. 5.\n", n, source
    printf "[^%d]: *But see* %s, p. 4, Smith Papers.\n", n + 1, source
  }
}' > expected

code=0
"$PROGRAM" book > out 2> notices || code=$?
test $code = 1
cmp expected out
test "$(grep -c 'whether it needs "Smith Papers"' notices)" = $((count / 2))

# With a reference in each sentence, and in two notes of every four.
awk -v count=$count 'BEGIN {
  for (n = count; n >= 1; n--) printf "A sentence (see note %d).[^%d]\n\n", n, n
  for (n = 1; n <= count; n += 4) {
    printf "[^%d]: Author%d, *A Title* (London, 1990) 4.\n", n, n
    printf "[^%d]: Author, *supra* note %d, at 5.\n", n + 1, n
    printf "[^%d]: Ibid. at 6.\n", n + 2
    printf "[^%d]: See text to nn %d-%d above.\n", n + 3, n, n + 2
  }
}' > book

awk -v count=$count 'BEGIN {
  for (n = 1; n <= count; n++) printf "A sentence (see note %d).[^%d]\n\n", n, n
  for (n = 1; n <= count; n += 4) {
    printf "[^%d]: See text to nn %d-%d below.\n", n, n + 1, n + 3
    printf "[^%d]: Author, *infra* note %d, at 6.\n", n + 1, n + 3
    printf "[^%d]: Author, *infra* note %d, at 5.\n", n + 2, n + 3
    printf "[^%d]: Author%d, *A Title* (London, 1990) 4.\n", n + 3, count - n - 2
  }
}' > expected

"$PROGRAM" --references book > out 2> notices
cmp expected out

# The second half of the notes are the first half again, with other punctuation.
awk -v count=$count 'BEGIN {
  half = count / 2
  for (n = count; n >= 1; n--) printf "A sentence.[^%d]\n\n", n
  for (n = 1; n <= half; n++) printf "[^%d]: A. B. Author, *A Title* (London, 1990), p. %d.\n", n, n
  for (n = 1; n <= half; n++) printf "[^%d]: AB Author, *A Title* (London 1990) p %d\n", half + n, n
}' > book

awk -v count=$count 'BEGIN {
  half = count / 2
  for (n = 0; n < count; n++) printf "A sentence.[^%d]\n\n", n % half + 1
  for (n = 1; n <= half; n++) printf "[^%d]: AB Author, *A Title* (London 1990) p %d\n", n, half + 1 - n
}' > expected

"$PROGRAM" book > out 2> notices
cmp expected out
test "$(grep -c ': combined ' notices)" = $((count / 2))
