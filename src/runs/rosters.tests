// Rosters, and parts of them, that several files in this folder use.

// In winter, Maria's hours are exactly Acme's.
pub const night_shift = """
  agency Manila

  client A Acme in New_York
          9   13  17
  Mon-Tue ########

  assistant Maria
          22  2   6
  Mon-Tue AAAAAAAA
  """
