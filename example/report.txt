Sun 2027-03-14 to Wed 2027-03-17 in Manila

Clock changes
  zone         agency's time         old clock             change
  New_York     Sun 2027-03-14 15:00  Sun 2027-03-14 02:00  forward 1h00, to -04:00
  Los_Angeles  Sun 2027-03-14 18:00  Sun 2027-03-14 02:00  forward 1h00, to -07:00

Uncovered periods
  client       agency's time                  client's time                  length  due to clocks
  Acme Dental  Mon 2027-03-15 21:00 to 22:00  Mon 2027-03-15 09:00 to 10:00  1h00    1h00
  Acme Dental  Tue 2027-03-16 02:00 to 03:00  Mon 2027-03-15 14:00 to 15:00  1h00    1h00
  Acme Dental  Wed 2027-03-17 02:00 to 03:00  Tue 2027-03-16 14:00 to 15:00  1h00    1h00
  Acme Dental  Wed 2027-03-17 21:00 to 22:00  Wed 2027-03-17 09:00 to 10:00  1h00    1h00

Rests under 11h00
  assistant  agency's time                      length
  Jun        Tue 2027-03-16 22:00 to Wed 03:00  5h00

Shifts
  assistant  agency's time                      worked  breaks
  Maria      Mon 2027-03-15 17:00 to Tue 02:00  8h00    1h00
  Maria      Tue 2027-03-16 17:00 to Wed 02:00  8h00    1h00
  Maria      Wed 2027-03-17 17:00 to Thu 02:00  6h00    1h00    (in these dates)
  Jun        Sun 2027-03-14 14:00 to 20:00      6h00    0h00
  Jun        Tue 2027-03-16 03:00 to 06:00      3h00    0h00
  Jun        Tue 2027-03-16 21:00 to 22:00      1h00    0h00
  Jun        Wed 2027-03-17 03:00 to 06:00      3h00    0h00

Clients' totals
  client           needed  covered  uncovered  staffed but not needed
  Acme Dental      17h00   13h00    4h00       4h00
  Bright Legal     12h00   12h00    0h00       0h00
  Coastal Rentals  5h00    5h00     0h00       1h00

Assistants' totals
  assistant  worked
  Maria      22h00
  Jun        13h00

Acme Dental (A), on the clock in New_York
                         0   2   4   6   8   10  12  14  16  18  20  22  24
  Sat 2027-03-13 -05:00                        ..........................
  Sun 2027-03-14 -05:00  ....
  Sun 2027-03-14 -04:00        ..........................................
                         0   2   4   6   8   10  12  14  16  18  20  22  24
  Mon 2027-03-15 -04:00  ..................!!######++!!####++............  Maria 10:00-14:00, Jun 15:00-18:00
  Tue 2027-03-16 -04:00  ..................########++!!####++............  Jun 09:00-10:00 15:00-18:00, Maria 10:00-14:00
  Wed 2027-03-17 -04:00  ..................!!####                          Maria 10:00-12:00

Bright Legal (B), on the clock in London
                         0   2   4   6   8   10  12  14  16  18  20  22  24
  Sat 2027-03-13 +00:00                                  ................
  Sun 2027-03-14 +00:00  ................................................
                         0   2   4   6   8   10  12  14  16  18  20  22  24
  Mon 2027-03-15 +00:00  ..................########......................  Maria 09:00-13:00
  Tue 2027-03-16 +00:00  ..................########......................  Maria 09:00-13:00
  Wed 2027-03-17 +00:00  ..................########......                  Maria 09:00-13:00

Coastal Rentals (C), on the clock in Los_Angeles
                         0   2   4   6   8   10  12  14  16  18  20  22  24
  Sat 2027-03-13 -08:00                  ............................####  Jun 22:00-24:00
  Sun 2027-03-14 -08:00  ####                                              Jun 00:00-02:00
  Sun 2027-03-14 -07:00        ##++......................................  Jun 03:00-05:00
                         0   2   4   6   8   10  12  14  16  18  20  22  24
  Mon 2027-03-15 -07:00  ................................................
  Tue 2027-03-16 -07:00  ................................................
  Wed 2027-03-17 -07:00  ..................

Key: # covered   ! uncovered   + staffed but not needed   . not needed
