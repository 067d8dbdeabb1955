DRAFT WORK ORDER: Saddle
For the engineer to review. Tension, payload and anchor strength aren't checked.
Lengths are in metres, and bearings are from grid north.

  Cable          200, of which 0 is for rigging
  Sag allowance  5% of the span
  Clearance      2 over ground, 8 over streams
  Lateral reach  0.5
  Ground         100.00 to 100.00

  Tower setups   1 (0 moves)
  Lines          1
  Credited       50.0 m³
  Unreachable    0.0 m³
  All timber     50.0 m³

Setup 1: Top, at E 1 N 1, for 50.0 m³
  Line  Anchor  Bearing  Span   Sag  Cable needed  Least margin  Timber m³
     1  A1        90.0°  8.00  0.40          8.06         17.60       50.0

CLEARANCE PROFILES
Each row is the tightest place in one part of the span, or in one stream crossing.
The sketches have the tower at the left and ~ for a stream's strip. They aren't to scale.

Line 1: Top (20 m up) to A1 (20 m up), at E 9 N 1
  ****************************************************************












  ################################################################
  From tower  Ground   Cable  Clearance  Required  Stream
        1.00  100.00  119.82      19.82         2
        3.00  100.00  119.62      19.62         2
        4.00  100.00  119.60      19.60         2
        5.00  100.00  119.62      19.62         2
        7.00  100.00  119.82      19.82         2

UNREACHABLE PATCHES
  None.

LINES CONSIDERED
  Tower site  Safe  Used  Refused
  Top            1     1
