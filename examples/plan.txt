Gate openings
  gate     open              close              m3/h
  intake   2027-05-01 06:00  2027-05-01 18:00  5.165
  fork     2027-05-01 06:00  2027-05-01 18:00  2.166
  intake   2027-05-01 18:00  2027-05-03 06:00      1
  fork     2027-05-01 18:00  2027-05-03 06:00    0.5
  intake   2027-05-03 06:00  2027-05-04 06:00      8
  fork     2027-05-03 06:00  2027-05-03 18:00  8.332
  outfall  2027-05-03 06:00  2027-05-03 18:00  1.415
  fork     2027-05-03 18:00  2027-05-04 06:00      8
  outfall  2027-05-03 18:00  2027-05-04 06:00   3.25

Holding periods
  No treated water leaves its field.

Depths in mm (* in a holding period)
  field   target  start  day 1  day 2  day 3
  top         50     40     55     55     47
  east        60    *90   *100    100    100
  west        50     30     27     21     46
  bottom      50     50     42     34     50

Shortfalls
  top is 3 mm (5.996 m3) short at 2027-05-04 06:00
    - canal has no more water
  west is up to 29 mm (86.004 m3) short from 2027-05-01 18:00 to 2027-05-03 06:00
    - opening gate fork any more would let treated water out of east
  west is up to 16 mm (48.012 m3) short from 2027-05-03 18:00 to 2027-05-04 06:00
    - canal has no more water
  bottom is up to 16 mm (24 m3) short from 2027-05-01 18:00 to 2027-05-03 06:00
    - the water would have to come from east, which is in a holding period

Water balance in m3
    in the fields at the start  335.000
  + inflow                      768.000
  - inflow not taken            478.020
  - daily losses                162.000
  - sent to the drain            55.980
  = in the fields at the end    407.000
