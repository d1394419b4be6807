client A Acme Dental in New_York
        8   10  12  14  16  18
Mon-Fri ..########..######....

client B Bright Legal in London
        8   10  12  14
Mon-Wed ..########..

client C Coastal Rentals in Los_Angeles
        18  20  22  0   2   4
Sat     ........############
