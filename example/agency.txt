agency Manila
drawn 2027-01-04

# Maria's ruler passes midnight, so each strip is one night.
assistant Maria
        16  18  20  22  0   2   4   6
Mon-Wed ..BBBBBBBB~~AAAAAAAA
Thu-Fri ............AAAAAAAA

# On March 16, Jun also takes the hour that Acme's new clock leaves open.
assistant Jun
           0   2   4   6   8   10  12  14  16  18  20  22
Tue-Sat    ......AAAAAA
Sun        ............................CCCCCCCCCCCC
2027-03-16 ......AAAAAA..............................AA
