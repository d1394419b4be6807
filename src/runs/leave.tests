// Whole runs on what leave takes away, and which `leave` lines are refused.
import server/scenarios { CommandResult }
import ./command { refused, strips }

const kato = """
  agency Manila

  client K Kato Trading in Tokyo
             8   10  12  14  16  18
  Mon-Fri    ..######..########
  """

// In Manila, these are exactly Kato's hours.
const office_hours = """
             8   10  12  14  16
  Mon-Fri    KKKKKK~~KKKKKKKK
  """

// Bea's heading is line 7.
fn kato_and_bea(lines: Str) -> Text { "{kato}\n\nassistant Bea\n{lines}" }

test "leave uncovers a client, and takes its shifts out of every table" with scenarios {
  roster = kato_and_bea("leave 2027-02-09 to 2027-02-10\n{office_hours}")
  expect strips(roster, "--from 2027-02-08 --to 2027-02-11") == CommandResult {
    exit_code: 1,
    stdout: """
      Mon 2027-02-08 to Thu 2027-02-11 in Manila

      Clock changes: none

      Uncovered periods
        client        agency's time                  client's time                  length  due to clocks
        Kato Trading  Tue 2027-02-09 08:00 to 11:00  Tue 2027-02-09 09:00 to 12:00  3h00    0h00
        Kato Trading  Tue 2027-02-09 12:00 to 16:00  Tue 2027-02-09 13:00 to 17:00  4h00    0h00
        Kato Trading  Wed 2027-02-10 08:00 to 11:00  Wed 2027-02-10 09:00 to 12:00  3h00    0h00
        Kato Trading  Wed 2027-02-10 12:00 to 16:00  Wed 2027-02-10 13:00 to 17:00  4h00    0h00

      Rests under 11h00: none

      Shifts
        assistant  agency's time                  worked  breaks
        Bea        Mon 2027-02-08 08:00 to 16:00  7h00    1h00
        Bea        Thu 2027-02-11 08:00 to 16:00  7h00    1h00

      Clients' totals
        client        needed  covered  uncovered  staffed but not needed
        Kato Trading  28h00   14h00    14h00      0h00

      Assistants' totals
        assistant  worked
        Bea        14h00

      Kato Trading (K), on the clock in Tokyo
                               0   2   4   6   8   10  12  14  16  18  20  22  24
        Mon 2027-02-08 +09:00    ................######..########..............  Bea 09:00-12:00 13:00-17:00
        Tue 2027-02-09 +09:00  ..................!!!!!!..!!!!!!!!..............
        Wed 2027-02-10 +09:00  ..................!!!!!!..!!!!!!!!..............
        Thu 2027-02-11 +09:00  ..................######..########..............  Bea 09:00-12:00 13:00-17:00
        Fri 2027-02-12 +09:00  ..

      Key: # covered   ! uncovered   + staffed but not needed   . not needed

      """,
  }
}

test "leave takes the whole of a night that's drawn on two strips" with scenarios {
  roster = """
    agency Manila
    client A Acme in New_York
            8   10  12  14
    Mon-Fri ..########
    assistant Maria
    leave 2027-02-09
            0     6     12    18
    Mon     ......................AA
    Tue-Fri AA....................AA
    Sat     AA
    """
  expect strips(roster, "--from 2027-02-09 --to 2027-02-10") == CommandResult {
    exit_code: 1,
    stdout: """
      Tue 2027-02-09 to Wed 2027-02-10 in Manila

      Clock changes: none

      Uncovered periods
        client  agency's time                      client's time                  length  due to clocks
        Acme    Tue 2027-02-09 22:00 to Wed 02:00  Tue 2027-02-09 09:00 to 13:00  4h00    0h00

      Rests under 11h00: none

      Shifts
        assistant  agency's time                      worked  breaks
        Maria      Mon 2027-02-08 22:00 to Tue 02:00  2h00    0h00    (in these dates)
        Maria      Wed 2027-02-10 22:00 to Thu 02:00  2h00    0h00    (in these dates)

      Clients' totals
        client  needed  covered  uncovered  staffed but not needed
        Acme    8h00    4h00     4h00       0h00

      Assistants' totals
        assistant  worked
        Maria      4h00

      Acme (A), on the clock in New_York
                               0   2   4   6   8   10  12  14  16  18  20  22  24
        Mon 2027-02-08 -05:00                        ####......................  Maria 11:00-13:00
        Tue 2027-02-09 -05:00  ..................!!!!!!!!......................
        Wed 2027-02-10 -05:00  ..................####                            Maria 09:00-11:00

      Key: # covered   ! uncovered   + staffed but not needed   . not needed

      """,
  }
}

const own_clock = """
  agency Manila

  client L Lux Rentals in Los_Angeles
             8   10  12  14
  Mon-Fri    ..########

  assistant Maria in Los_Angeles
             8   10  12  14
  Mon-Fri    ..LLLLLLLL
  leave 2027-02-09
  """

test "leave is on the clock in the assistant's heading" with scenarios {
  expect strips(own_clock, "--from 2027-02-08 --problems") == CommandResult {
    exit_code: 1,
    stdout: """
      Mon 2027-02-08 to Sun 2027-02-14 in Manila

      Clock changes: none

      Uncovered periods
        client       agency's time                  client's time                  length  due to clocks
        Lux Rentals  Wed 2027-02-10 01:00 to 05:00  Tue 2027-02-09 09:00 to 13:00  4h00    0h00

      Rests under 11h00: none

      """,
  }
}

const after_a_change = """
  agency Manila
  drawn 2027-01-04

  client B Bright Legal in London
             8   10  12  14
  Mon-Fri    ..########

  assistant Jun
             16  18  20  22
  Mon-Fri    ..BBBBBBBB
  leave 2027-03-30
  """

test "a shift on leave makes nothing due to clocks" with scenarios {
  expect strips(after_a_change, "--from 2027-03-29 --to 2027-03-31 --problems") == CommandResult {
    exit_code: 1,
    stdout: """
      Mon 2027-03-29 to Wed 2027-03-31 in Manila

      Clock changes
        zone    agency's time         old clock             change
        London  Sun 2027-03-28 09:00  Sun 2027-03-28 01:00  forward 1h00, to +01:00

      Uncovered periods
        client        agency's time                  client's time                  length  due to clocks
        Bright Legal  Mon 2027-03-29 16:00 to 17:00  Mon 2027-03-29 09:00 to 10:00  1h00    1h00
        Bright Legal  Tue 2027-03-30 16:00 to 20:00  Tue 2027-03-30 09:00 to 13:00  4h00    0h00
        Bright Legal  Wed 2027-03-31 16:00 to 17:00  Wed 2027-03-31 09:00 to 10:00  1h00    1h00

      Rests under 11h00: none

      """,
  }
}

test "leave takes dated strips and clashes too, and the assistant keeps their row" with scenarios {
  roster = kato_and_bea("""
    {office_hours}
    hours in Tokyo
               12  14  16  18  20  22
    leave 2027-02-09
    2027-02-09 ....~~..........KK

    assistant Jun
               8   10  12  14  16
    2027-02-09 KKKKKK~~KKKKKKKK
    """)
  expect strips(roster, "--from 2027-02-09 --to 2027-02-09") == CommandResult {
    exit_code: 0,
    stdout: """
      Tue 2027-02-09 to Tue 2027-02-09 in Manila

      Clock changes: none

      Uncovered periods: none

      Rests under 11h00: none

      Shifts
        assistant  agency's time                  worked  breaks
        Jun        Tue 2027-02-09 08:00 to 16:00  7h00    1h00

      Clients' totals
        client        needed  covered  uncovered  staffed but not needed
        Kato Trading  7h00    7h00     0h00       0h00

      Assistants' totals
        assistant  worked
        Bea        0h00
        Jun        7h00

      Kato Trading (K), on the clock in Tokyo
                               0   2   4   6   8   10  12  14  16  18  20  22  24
        Tue 2027-02-09 +09:00    ................######..########..............  Jun 09:00-12:00 13:00-17:00
        Wed 2027-02-10 +09:00  ..

      Key: # covered   ! uncovered   + staffed but not needed   . not needed

      """,
  }
}

test "leave may overlap, and may lie outside the clock table" with scenarios {
  roster = kato_and_bea("""
    leave 2020-01-01 to 2027-02-08
    leave 2027-02-08 to 2027-02-09
    leave 2027-02-12 to 2031-12-31
    {office_hours}
    """)
  expect strips(roster, "--from 2027-02-08 --to 2027-02-12 --client K") == CommandResult {
    exit_code: 1,
    stdout: """
      Kato Trading (K), on the clock in Tokyo
                               0   2   4   6   8   10  12  14  16  18  20  22  24
        Mon 2027-02-08 +09:00    ................!!!!!!..!!!!!!!!..............
        Tue 2027-02-09 +09:00  ..................!!!!!!..!!!!!!!!..............
        Wed 2027-02-10 +09:00  ..................######..########..............  Bea 09:00-12:00 13:00-17:00
        Thu 2027-02-11 +09:00  ..................######..########..............  Bea 09:00-12:00 13:00-17:00
        Fri 2027-02-12 +09:00  ..................!!!!!!..!!!!!!!!..............
        Sat 2027-02-13 +09:00  ..

      Key: # covered   ! uncovered   + staffed but not needed   . not needed

      """,
  }
}

test "leave that ends before it starts is refused" with scenarios {
  roster = kato_and_bea("{office_hours}\nleave 2027-02-10 to 2027-02-09")
  expect strips(roster, "--from 2027-02-08") == refused("roster:10: `to` is before the first date")
}

test "a client can't take leave" with scenarios {
  roster = "{kato}\nleave 2027-02-09\n\nassistant Bea\n{office_hours}"
  expect strips(roster, "--from 2027-02-08")
    == refused("roster:6: a `leave` line has to be under an assistant")
}

test "a malformed `leave` line is refused" with scenarios {
  roster = kato_and_bea("leave 2027-02-09 2027-02-10\n{office_hours}")
  expect strips(roster, "--from 2027-02-08")
    == refused("roster:8: expected `leave DATE [to DATE]`, with dates such as 2027-03-15")
}
