import ./helpers { test_style, with_dismissed }

test "the report compares the two drafts, and lists what's open and what's justified" {
  first = "In order to commence, a form is sent and you must purchase a licence. Go."
  now = "Commence now. \"All quoted.\"\n\nYou must\npurchase a licence. Then a b c d e f g h."
  expect write(first, with_dismissed(now, 1)) == """
    Plain language report
    A long sentence has over 8 words. Quoted words aren't counted.

                        First draft  Now  Change
    Sentences                     2    3      +1
    Words                        15   16      +1
    Average length              7.5  5.3    -2.2
    Longest sentence             14    9      -5

    Sentences of
      1 to 10 words               1    3      +2
      11 to 15 words              1    0      -1
      16 to 20 words              0    0       0
      21 to 25 words              0    0       0
      26 to 30 words              0    0       0
      31 to 40 words              0    0       0
      41 words or more            0    0       0

    Open warnings
      Long sentence               1    1       0
      Jargon                      3    1      -2
      Likely passive              1    0      -1
    Dismissed warnings            0    1      +1

    Each sentence's length
    First draft: 14, 1
    Now: 2, 5, 9

    Open warnings
    Line 1: Jargon: “Commence” (try: start, begin)
    Line 4: Long sentence: “Then a b c d e f g h.” (9 words)

    Dismissed warnings
    Line 4: Jargon: “purchase”
      Sentence: You must purchase a licence.
      Reason: legal

    """
}

test "an empty text has no average" {
  written = write("", Document.new("Go on.", test_style()))
  expect written.contains("Average length                -  2.0       -")
  expect written.contains("First draft: none") and written.contains("Open warnings\nNone.")
}

test "a sentence at the edge of a band is in just one" {
  (length, band) = each((10, "1 to 10"), (11, "11 to 15"), (40, "31 to 40"), (41, "41 words"))
  rows = write("", Document.new("go ".repeat(length), test_style())).lines().map(line => "{line}")
  counted = rows.filter(row => row.contains(" words") and row.ends_with("+1"))
  expect counted.size == 1 and counted[0].contains(band)
}
