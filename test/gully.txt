DRAFT WORK ORDER: Gully
For the engineer to review. Tension, payload and anchor strength aren't checked.
Coarse grid: 10 m cells can hide a crest and overstate clearance. Survey each line.
Lengths are in metres, and bearings are from grid north.

  Cable          100, of which 20 is for rigging
  Sag allowance  5% of the span
  Clearance      2 over ground, 8 over streams
  Lateral reach  5
  Ground         20.00 to 50.00

  Tower setups   1 (0 moves)
  Lines          1
  Credited       23.0 m³
  Unreachable    104.0 m³
  All timber     127.0 m³

Setup 1: Skid, at E 1005 N 2005, for 23.0 m³
  Line  Anchor  Bearing   Span   Sag  Cable needed  Least margin  Timber m³
     1  Rimu      90.0°  40.00  2.00         70.22          3.00       23.0

CLEARANCE PROFILES
Each row is the tightest place in one part of the span, or in one stream crossing.
The sketches have the tower at the left and ~ for a stream's strip. They aren't to scale.

Line 1: Skid (15 m up) to Rimu (5 m up), at E 1045 N 2005
  ******
        ******
              ******
                    ******
  ########                ******
  ########                      *******
  ########                             ********
  ########################                     ********
  ########################                             ********
  ########################                                     ***
  #######################################~                ~#######
  #######################################~                ~#######
  #######################################~                ~#######
  #######################################~~~~~~~~~~~~~~~~~~#######
  From tower  Ground  Cable  Clearance  Required  Stream
        5.00   50.00  60.37      10.37         2
       15.00   40.00  51.87      11.87         2
       25.00   30.00  44.37      14.37         2
       35.00   20.00  37.87      17.87         8  Creek
       40.00   30.00  35.00       5.00         2

UNREACHABLE PATCHES
  Patch  Timber m³  Cells  Eastings      Northings     Why
      1       96.0      2  1050 to 1060  2000 to 2020  no safe line reaches it
      2        8.0      1  1030 to 1040  2000 to 2010  in a stream's protected strip

LINES CONSIDERED
  Tower site  Safe  Used  Refused
  Skid           1     1  1 not approved, 1 too low over ground
  These anchors hold the cable below the clearance, so no line can use them: Stump
