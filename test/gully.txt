DRAFT WORK ORDER: Gully
For the engineer to review. Tension, payload and anchor strength aren't checked.
Lengths are in metres, and bearings are from grid north.

  Cable          100, of which 20 is for rigging
  Sag allowance  5% of the span
  Clearance      2 over ground, 8 over streams
  Lateral reach  5

  Tower setups   1 (0 moves)
  Lines          1
  Credited       23.0 m³
  Unreachable    104.0 m³
  All timber     127.0 m³

Setup 1: Skid, at E 1005 N 2005, for 23.0 m³
  Line  Anchor  Bearing   Span   Sag  Cable needed  Least margin  Timber m³
     1  Rimu      90.0°  40.00  2.00         70.22          3.00       23.0

UNREACHABLE PATCHES
  Patch  Timber m³  Cells  Eastings      Northings     Why
      1       96.0      2  1050 to 1060  2000 to 2020  no safe line reaches it
      2        8.0      1  1030 to 1040  2000 to 2010  in a stream's protected strip

LINES CONSIDERED
  Tower site  Safe  Used  Refused
  Skid           1     1  1 not approved, 1 too low over ground
  These anchors hold the cable below the clearance, so no line can use them: Stump
