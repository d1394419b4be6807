import ./samples { clocks, utc }

fn in_new_york(start: Str, end: Str) -> Text {
  window = Span { start: utc("2027-03-01 05:00"), end: utc("2027-12-01 05:00") }
  span = Span { start: utc("2027-{start}"), end: utc("2027-{end}") }
  span_text(clocks().zones["New_York"], span, window)
}

test in_new_york {
  "03-08 14:00", "03-08 15:00" => "Mon 2027-03-08 09:00 to 10:00"
  "03-08 14:00", "03-09 05:00" => "Mon 2027-03-08 09:00 to 24:00"
  "03-08 14:00", "03-09 06:00" => "Mon 2027-03-08 09:00 to Tue 01:00"
  "03-08 14:00", "03-10 06:00" => "Mon 2027-03-08 09:00 to Wed 2027-03-10 01:00"
  "03-14 06:00", "03-14 08:00" => "Sun 2027-03-14 01:00 (-05:00) to 04:00 (-04:00)"
  "03-14 06:00", "03-14 07:00" => "Sun 2027-03-14 01:00 to 02:00"
  "03-14 07:00", "03-14 08:00" => "Sun 2027-03-14 03:00 to 04:00"
  "03-08 14:00", "11-08 15:00" => "Mon 2027-03-08 09:00 (-05:00) to Mon 2027-11-08 10:00 (-05:00)"
  "11-07 04:00", "11-07 05:00" => "Sun 2027-11-07 00:00 to 01:00"
  "11-07 04:00", "11-07 06:00" => "Sun 2027-11-07 00:00 (-04:00) to 02:00 (-04:00)"
  "11-07 05:00", "11-07 06:00" => "Sun 2027-11-07 01:00 (-04:00) to 02:00 (-04:00)"
  "11-07 06:00", "11-07 07:00" => "Sun 2027-11-07 01:00 (-05:00) to 02:00 (-05:00)"
  "03-01 05:00", "03-01 06:00" => "Mon 2027-03-01 00:00 or earlier to 01:00"
  "12-01 04:00", "12-01 05:00" => "Tue 2027-11-30 23:00 to 24:00 or later"
}
