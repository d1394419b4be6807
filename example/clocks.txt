# Each zone's offset from UTC at the first date, and then its changes. A change is the time on the
# old clock as it changes, and the new offset. Check these against current law before you use them.
dates 2026-01-01 to 2028-12-31

zone Manila +08:00

zone New_York -05:00
2026-03-08 02:00 -04:00
2026-11-01 02:00 -05:00
2027-03-14 02:00 -04:00
2027-11-07 02:00 -05:00
2028-03-12 02:00 -04:00
2028-11-05 02:00 -05:00

zone Los_Angeles -08:00
2026-03-08 02:00 -07:00
2026-11-01 02:00 -08:00
2027-03-14 02:00 -07:00
2027-11-07 02:00 -08:00
2028-03-12 02:00 -07:00
2028-11-05 02:00 -08:00

zone London +00:00
2026-03-29 01:00 +01:00
2026-10-25 02:00 +00:00
2027-03-28 01:00 +01:00
2027-10-31 02:00 +00:00
2028-03-26 01:00 +01:00
2028-10-29 02:00 +00:00

zone Sydney +11:00
2026-04-05 03:00 +10:00
2026-10-04 02:00 +11:00
2027-04-04 03:00 +10:00
2027-10-03 02:00 +11:00
2028-04-02 03:00 +10:00
2028-10-01 02:00 +11:00
