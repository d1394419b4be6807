import ./period { Period }
import ./samples { dates, roster_of }

fn view_of(roster_text: Str, first: Str, last: Str) -> Text {
  roster = roster_of(roster_text)
  findings = Findings.of(roster, Period.of(roster, dates(first, last), 0))
  text(findings, findings.coverage[0])
}

// Maria's 13:00 to 16:00 is Acme's 00:00 to 03:00 in winter.
const small_hours = """
  client A Acme in New_York
      0   2   4
  Sun ######

  assistant Maria
      13  15  17
  Sun AAAAAA
  """

test "an hour that's skipped is blank" {
  expect view_of(small_hours, "2027-03-14", "2027-03-14") == """
    Acme (A), on the clock in New_York
                             0   2   4   6   8   10  12  14  16  18  20  22  24
      Sat 2027-03-13 -05:00                        ..........................
      Sun 2027-03-14 -05:00  ####                                              Maria 00:00-02:00
      Sun 2027-03-14 -04:00        ++................                          Maria 03:00-04:00

    """
}

test "an hour that repeats is drawn on two rows" {
  expect view_of(small_hours, "2027-11-07", "2027-11-07") == """
    Acme (A), on the clock in New_York
                             0   2   4   6   8   10  12  14  16  18  20  22  24
      Sat 2027-11-06 -04:00                          ........................
      Sun 2027-11-07 -04:00  !!##                                              Maria 01:00-02:00
      Sun 2027-11-07 -05:00    ####................                            Maria 01:00-03:00

    """
}

test "a gap that's shorter than a column shows, and workers are listed as they start" {
  roster = """
    client A Acme in Manila
        9 10
    Mon ####

    assistant Jun
        9     10
    Mon ......AAAAAA

    assistant Maria
        9     10
    Mon AAA~AA
    """
  expect view_of(roster, "2027-03-08", "2027-03-08").ends_with(
    "..................#!##..........................  Maria 09:00-09:30 09:40-10:00, Jun 10:00-11:00\n"
  )
}
