DRAFT WORK ORDER: B
For the engineer to review. Tension, payload and anchor strength aren't checked.
Coarse grid: 10 m cells can hide a crest and overstate clearance. Survey each line.
Lengths are in metres, and bearings are from grid north.

  Cable          200, of which 30 is for rigging
  Sag allowance  5% of the span
  Clearance      2 over ground, 8 over streams
  Lateral reach  4
  Ground         100.00 to 100.00

  Tower setups   1 (0 moves)
  Lines          1
  Credited       45.0 m³
  Unreachable    10.0 m³
  All timber     55.0 m³

Setup 1: Top, at E 25 N 5, for 45.0 m³
  Line  Anchor  Bearing   Span   Sag  Cable needed  Least margin  Timber m³
     1  A1        90.0°  80.00  4.00        110.54          4.00       45.0

CLEARANCE PROFILES
Each row is the tightest place in one part of the span, or in one stream crossing.
The sketches have the tower at the left and ~ for a stream's strip. They aren't to scale.

Line 1: Top (10 m up) to A1 (10 m up), at E 105 N 5
  ***                                                          ***
     ****                                                  ****
         ****                                          ****
             *****                                *****
                  ******                    ******
                        ********************







  ################################################################
  From tower  Ground   Cable  Clearance  Required  Stream
       15.00  100.00  107.56       7.56         2
       25.00  100.00  106.56       6.56         2
       35.00  100.00  106.06       6.06         2
       40.00  100.00  106.00       6.00         2
       45.00  100.00  106.06       6.06         2
       55.00  100.00  106.56       6.56         2
       65.00  100.00  107.56       7.56         2
       75.00  100.00  109.06       9.06         2

UNREACHABLE PATCHES
  Patch  Timber m³  Cells  Eastings  Northings  Why
      1        5.0      1  0 to 10   0 to 10    in a stream's protected strip
      2        5.0      1  10 to 20  0 to 10    no safe line reaches it

LINES CONSIDERED
  Tower site  Safe  Used  Refused
  Ford           0     0  2 from a tower in a stream's strip
  Top            1     1  1 not approved
