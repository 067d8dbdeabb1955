DRAFT WORK ORDER: B
For the engineer to review. Tension, payload and anchor strength aren't checked.
Coarse grid: 10 m cells can hide a crest and overstate clearance. Survey each line.
Lengths are in metres, and bearings are from grid north.

  Cable          200, of which 30 is for rigging
  Sag allowance  5% of the span
  Clearance      2 over ground, 8 over streams
                 4 over Seep
                 5.501 over River
  Lateral reach  4
  Ground         100.00 to 100.00

  Tower setups   0 (0 moves)
  Lines          0
  Credited       0.0 m³
  Unreachable    55.0 m³
  All timber     55.0 m³

CLEARANCE PROFILES
  None.

UNREACHABLE PATCHES
  Patch  Timber m³  Cells  Eastings   Northings  Why
      1       25.0      5  0 to 50    0 to 10    no safe line reaches it
      2       25.0      5  60 to 110  0 to 10    no safe line reaches it
      3        5.0      1  50 to 60   0 to 10    in a stream's protected strip

LINES CONSIDERED
  Tower site  Safe  Used  Refused
  Top            0     0  1 too low over a stream
