Holding periods
  BROKEN: east (thiobencarb) overflows 37 m3 into bottom, from 2027-05-01 10:00 to 2027-05-01 18:00

Depths in mm (* in a holding period)
  field   target  start  day 1  day 2  day 3
  top         50     40     56     50     44
  east        60    *90    *97     91     85
  west        50     30     39     31     23
  bottom      50     50     67     59     51

Shortfalls
  top is up to 6 mm (12 m3) short from 2027-05-03 18:00 to 2027-05-04 06:00
  west is up to 27 mm (82 m3) short from 2027-05-01 18:00 to 2027-05-04 06:00

Water balance in m3
    in the fields at the start  335.000
  + inflow                      768.000
  - inflow not taken            624.000
  - daily losses                162.000
  - sent to the drain             0.000
  = in the fields at the end    317.000
