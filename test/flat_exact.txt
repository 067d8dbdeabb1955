DRAFT WORK ORDER: B
For the engineer to review. Tension, payload and anchor strength aren't checked.
Coarse grid: 10 m cells can hide a crest and overstate clearance. Survey each line.
Lengths are in metres, and bearings are from grid north.

  Cable          200, of which 30 is for rigging
  Sag allowance  5% of the span
  Clearance      2 over ground, 8 over streams
                 7.5 over Seep
  Lateral reach  4
  Ground         100.00 to 100.00

  Tower setups   1 (0 moves)
  Lines          1
  Credited       45.0 m³
  Unreachable    10.0 m³
  All timber     55.0 m³

Setup 1: Top, at E 5 N 5, for 45.0 m³
  Line  Anchor  Bearing   Span   Sag  Cable needed  Least margin  Timber m³
     1  A1        90.0°  90.00  4.50        120.60          0.00       45.0

CLEARANCE PROFILES
Each row is the tightest place in one part of the span, or in one stream crossing.
The sketches have the tower at the left and ~ for a stream's strip. They aren't to scale.

Line 1: Top (10 m up) to A1 (10 m up), at E 95 N 5
  ***                                                          ***
     ***                                                    ***
        ***                                              ***
           ****                                      ****
               *****                            *****
                    ********            ********
                            ************






  ###~~~~~~~~#####################################################
  From tower  Ground   Cable  Clearance  Required  Stream
        5.00  100.00  109.05       9.05         2
       15.00  100.00  107.50       7.50       7.5  Seep
       25.00  100.00  106.38       6.38         2
       35.00  100.00  105.72       5.72         2
       45.00  100.00  105.50       5.50         2
       55.00  100.00  105.72       5.72         2
       65.00  100.00  106.38       6.38         2
       75.00  100.00  107.50       7.50         2
       85.00  100.00  109.05       9.05         2

UNREACHABLE PATCHES
  Patch  Timber m³  Cells  Eastings    Northings  Why
      1        5.0      1  10 to 20    0 to 10    in a stream's protected strip
      2        5.0      1  100 to 110  0 to 10    no safe line reaches it

LINES CONSIDERED
  Tower site  Safe  Used  Refused
  Top            1     1
