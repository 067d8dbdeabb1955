DRAFT WORK ORDER: Gully
For the engineer to review. Tension, payload and anchor strength aren't checked.
Lengths are in metres, and bearings are from grid north.

  Cable          100, of which 20 is for rigging
  Sag allowance  5% of the span
  Clearance      2 over ground, 8 over streams
  Lateral reach  5

  Tower setups   1 (0 moves)
  Lines          1
  Credited       23.0 m³
  Unreachable    104.0 m³
  All timber     127.0 m³

Setup 1: Skid, at E 1005 N 2005, for 23.0 m³
  Line  Anchor  Bearing   Span   Sag  Cable needed  Least margin  Timber m³
     1  Rimu      90.0°  40.00  2.00         70.22          3.00       23.0
