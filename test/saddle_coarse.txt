DRAFT WORK ORDER: Saddle
For the engineer to review. Tension, payload and anchor strength aren't checked.
Coarse grid: 2.001 m cells can hide a crest and overstate clearance. Survey each line.
Lengths are in metres, and bearings are from grid north.

  Cable          200, of which 0 is for rigging
  Sag allowance  5% of the span
  Clearance      2 over ground, 8 over streams
  Lateral reach  0.5
  Ground         100.00 to 100.00

  Tower setups   0 (0 moves)
  Lines          0
  Credited       0.0 m³
  Unreachable    50.0 m³
  All timber     50.0 m³

CLEARANCE PROFILES
  None.

UNREACHABLE PATCHES
  Patch  Timber m³  Cells  Eastings     Northings   Why
      1       50.0      5  0 to 10.005  0 to 2.001  no safe line reaches it

LINES CONSIDERED
  Tower site  Safe  Used  Refused
  Top            0     0  1 not approved
