// Whole runs on the names that are refused, since they'd hide a problem, and those that aren't.
import server/scenarios { CommandResult }
import ../samples { clocks_text }
import ./command { refused, strips }
import ./rosters { acme, bright, mornings, nights }

test "a note can't move a client to another clock" with scenarios {
  roster = """
    agency Manila
    client A Acme in New_York  # head office in London
    {mornings}
    assistant Jo
            16  18  20  22
    Mon-Fri ..AAAAAAAA
    """
  expect strips(roster, "--from 2027-02-08 --problems")
    == refused("roster:2: this name has a note in it: give the note a line of its own")
}

test "a note on an assistant isn't printed in a client's view" with scenarios {
  roster = "{acme}\nassistant Maria  # also does Bright Legal\n{nights}"
  expect strips(roster, "--from 2027-02-08 --client A")
    == refused("roster:5: this name has a note in it: give the note a line of its own")
}

test "leave on a heading isn't taken for a name" with scenarios {
  roster = "{acme}\nassistant Maria leave 2027-02-08 to 2027-02-12\n{nights}"
  expect strips(roster, "--from 2027-02-08 --problems") == refused(
    "roster:5: this name has a date in it: give `leave`, `hours` or a note a line of its own"
  )
}

const regions = clocks_text
  .replace("Manila", "Asia/Manila")
  .replace("New_York", "America/New_York")
  .replace("London", "Europe/London")

test "a zone in a name is noticed without its region" with scenarios {
  client = "agency Asia/Manila\nclient A Acme in America/New_York\n{mornings}"
  roster = "{client}\nassistant Jo {each("(London)", "In London")}\n{nights}"
  expect strips(roster, "--from 2027-02-08 --problems", regions) == refused(
    "roster:5: this name has a zone in it: end the line with `in Europe/London` or `in Asia/Manila`"
  )
}

test "a zone of two words isn't taken for part of a name" with scenarios {
  expect strips("{acme}\nassistant Jo in New York\n{nights}", "--from 2027-02-08")
    == refused("roster:5: expected `assistant NAME in ZONE`, where the zone is one word")
}

test "a place after `In` isn't taken for a name, even if the table lacks it" with scenarios {
  expect strips("{acme}\nassistant Jo In Paris\n{nights}", "--from 2027-02-08 --problems")
    == refused(
      "roster:5: this name has the word `in`: end the line with a zone, such as `in Manila`"
    )
}

test "one person can't cover two clients at once under two spellings" with scenarios {
  (first, second) = each(("D'Souza", "D’Souza"), ("Jo", "J\u{200b}o"))
  both = "assistant {first}\n{nights}\nassistant {second}\n{nights.replace("A", "B")}"
  expect strips("{acme}\n{bright}\n{both}", "--from 2027-02-08 --problems")
    == refused("roster:11: {second} is drawn twice")
}

const near_misses = """
  agency Asia/Manila

  client A Store #2 in Asia/Manila
          8   10  12  14  16
  Mon-Fri ..######
  client B C# Shop in Europe/London
          4   6   8   10
  Mon-Fri ..########

  assistant Kim In Ho in Asia/Manila
          8   10  12  14  16
  Mon-Fri ..AAAA
  hours from 2027-02-09 to 2027-02-09
          8   10  12  14  16
  Mon-Fri ......AA

  assistant Niño
          8   10  12  14  16
  Mon-Fri ......AA~~
  leave 2027-02-09

  assistant Nino
          8   10  12  14  16
  Sat     ..AAAAAA
  hours from 2027-02-09 in Europe/London
          4   6   8   10
  Mon-Fri ..BBBBBBBB
  """

test "names and drawings that only look like slips are accepted" with scenarios {
  expect strips(near_misses, "--from 2027-02-08 --to 2027-02-09", regions) == CommandResult {
    exit_code: 1,
    stdout: """
      Mon 2027-02-08 to Tue 2027-02-09 in Asia/Manila

      Clock changes: none

      Uncovered periods
        client   agency's time                  client's time                  length  due to clocks
        C# Shop  Mon 2027-02-08 13:00 to 17:00  Mon 2027-02-08 05:00 to 09:00  4h00    0h00

      Rests under 11h00: none

      Shifts
        assistant  agency's time                  worked  breaks
        Kim In Ho  Mon 2027-02-08 09:00 to 11:00  2h00    0h00
        Kim In Ho  Tue 2027-02-09 09:00 to 12:00  3h00    0h00
        Niño       Mon 2027-02-08 11:00 to 13:00  1h00    1h00
        Nino       Tue 2027-02-09 13:00 to 17:00  4h00    0h00

      Clients' totals
        client    needed  covered  uncovered  staffed but not needed
        Store #2  6h00    6h00     0h00       0h00
        C# Shop   8h00    4h00     4h00       0h00

      Assistants' totals
        assistant  worked
        Kim In Ho  5h00
        Niño       1h00
        Nino       4h00

      Store #2 (A), on the clock in Asia/Manila
                               0   2   4   6   8   10  12  14  16  18  20  22  24
        Mon 2027-02-08 +08:00  ..................######........................  Kim In Ho 09:00-11:00, Niño 11:00-12:00
        Tue 2027-02-09 +08:00  ..................######........................  Kim In Ho 09:00-12:00

      C# Shop (B), on the clock in Europe/London
                               0   2   4   6   8   10  12  14  16  18  20  22  24
        Sun 2027-02-07 +00:00                                  ................
                               0   2   4   6   8   10  12  14  16  18  20  22  24
        Mon 2027-02-08 +00:00  ..........!!!!!!!!..............................
        Tue 2027-02-09 +00:00  ..........########..............                  Nino 05:00-09:00

      Key: # covered   ! uncovered   + staffed but not needed   . not needed

      """,
  }
}
