DRAFT WORK ORDER: Spur
For the engineer to review. Tension, payload and anchor strength aren't checked.
Coarse grid: 10 m cells can hide a crest and overstate clearance. Survey each line.
Lengths are in metres, and bearings are from grid north.

  Cable          25, of which 0 is for rigging
  Sag allowance  5% of the span
  Clearance      2 over ground, 25 over streams
  Lateral reach  2
  Ground         100.00 to 100.00

  Tower setups   2 (1 move)
  Lines          2
  Credited       520.0 m³
  Unreachable    0.0 m³
  All timber     520.0 m³

Setup 1: Top, at E 5 N 5, for 400.0 m³
  Line  Anchor  Bearing   Span   Sag  Cable needed  Least margin  Timber m³
     1  West      90.0°  10.00  0.50         10.07         17.50      400.0

Setup 2: Side, at E 35 N 5, for 120.0 m³
  Line  Anchor  Bearing   Span   Sag  Cable needed  Least margin  Timber m³
     2  East      90.0°  10.00  0.50         10.07         17.50      120.0

CLEARANCE PROFILES
Each row is the tightest place in one part of the span, or in one stream crossing.
The sketches have the tower at the left and ~ for a stream's strip. They aren't to scale.

Line 1: Top (20 m up) to West (20 m up), at E 15 N 5
  ****************************************************************












  ################################################################
  From tower  Ground   Cable  Clearance  Required  Stream
        5.00  100.00  119.50      19.50         2

Line 2: Side (20 m up) to East (20 m up), at E 45 N 5
  ****************************************************************












  ################################################################
  From tower  Ground   Cable  Clearance  Required  Stream
        5.00  100.00  119.50      19.50         2

UNREACHABLE PATCHES
  None.

LINES CONSIDERED
  Tower site  Safe  Used  Refused
  Top            1     1  1 too long
  Side           2     1
