DRAFT WORK ORDER: Gully
For the engineer to review. Tension, payload and anchor strength aren't checked.
Coarse grid: 10 m cells can hide a crest and overstate clearance. Survey each line.
Lengths are in metres, and bearings are from grid north.

  Cable          200, of which 30 is for rigging
  Sag allowance  5% of the span
  Clearance      2 over ground, 8 over streams
                 15.001 over River
  Lateral reach  4
  Ground         90.00 to 100.00

  Tower setups   0 (0 moves)
  Lines          0
  Credited       0.0 m³
  Unreachable    25.0 m³
  All timber     25.0 m³

CLEARANCE PROFILES
  None.

UNREACHABLE PATCHES
  Patch  Timber m³  Cells  Eastings  Northings  Why
      1       10.0      1  20 to 30  0 to 10    no safe line reaches it
      2       10.0      1  70 to 80  0 to 10    no safe line reaches it
      3        5.0      1  50 to 60  0 to 10    in a stream's protected strip

LINES CONSIDERED
  Tower site  Safe  Used  Refused
  Top            0     0  1 too low over a stream
