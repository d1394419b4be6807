// Rosters, and parts of them, that several files in this folder use.

// In winter, Maria's hours are exactly Acme's.
pub const night_shift = """
  agency Manila

  client A Acme in New_York
          9   13  17
  Mon-Tue ########

  assistant Maria
          22  2   6
  Mon-Tue AAAAAAAA
  """

// The first is 09:00 to 13:00 in New York, and in winter the second is those hours in Manila.
pub const mornings = "        8   10  12  14\nMon-Fri ..########"
pub const nights = "        20  22  0   2   4\nMon-Fri ....AAAAAAAA"

pub const acme = "agency Manila\nclient A Acme in New_York\n{mornings}"
pub const bright = "client B Bright Legal in New_York\n{mornings}"
