DRAFT WORK ORDER: Shoulder
For the engineer to review. Tension, payload and anchor strength aren't checked.
Coarse grid: 10 m cells can hide a crest and overstate clearance. Survey each line.
Lengths are in metres, and bearings are from grid north.

  Cable          245.9, of which 30 is for rigging
  Sag allowance  4.95% of the span
  Clearance      2 over ground, 8 over streams
  Lateral reach  4
  Ground         136.00 to 201.00

  Tower setups   0 (0 moves)
  Lines          0
  Credited       0.0 m³
  Unreachable    30.0 m³
  All timber     30.0 m³

CLEARANCE PROFILES
  None.

UNREACHABLE PATCHES
  Patch  Timber m³  Cells  Eastings   Northings  Why
      1       30.0      3  80 to 110  0 to 10    no safe line reaches it

LINES CONSIDERED
  Tower site  Safe  Used  Refused
  Top            0     0  1 too low over ground
