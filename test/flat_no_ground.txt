DRAFT WORK ORDER: B
For the engineer to review. Tension, payload and anchor strength aren't checked.
Coarse grid: 10 m cells can hide a crest and overstate clearance. Survey each line.
Lengths are in metres, and bearings are from grid north.

  Cable          200, of which 30 is for rigging
  Sag allowance  5% of the span
  Clearance      2 over ground, 8 over streams
  Lateral reach  4
  Ground         none

  Tower setups   0 (0 moves)
  Lines          0
  Credited       0.0 m³
  Unreachable    10.0 m³
  All timber     10.0 m³

CLEARANCE PROFILES
  None.

UNREACHABLE PATCHES
  Patch  Timber m³  Cells  Eastings  Northings  Why
      1       10.0      2  0 to 20   0 to 10    no safe line reaches it

LINES CONSIDERED
  Tower site  Safe  Used  Refused
