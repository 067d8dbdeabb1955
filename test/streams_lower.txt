DRAFT WORK ORDER: Gully
For the engineer to review. Tension, payload and anchor strength aren't checked.
Coarse grid: 10 m cells can hide a crest and overstate clearance. Survey each line.
Lengths are in metres, and bearings are from grid north.

  Cable          200, of which 30 is for rigging
  Sag allowance  5% of the span
  Clearance      2 over ground, 20 over streams
                 15 over Seep
  Lateral reach  4
  Ground         90.00 to 100.00

  Tower setups   1 (0 moves)
  Lines          1
  Credited       20.0 m³
  Unreachable    5.0 m³
  All timber     25.0 m³

Setup 1: Top, at E 5 N 5, for 20.0 m³
  Line  Anchor  Bearing    Span   Sag  Cable needed  Least margin  Timber m³
     1  A1        90.0°  100.00  5.00        130.67          0.00       20.0

CLEARANCE PROFILES
Each row is the tightest place in one part of the span, or in one stream crossing.
The sketches have the tower at the left and ~ for a stream's strip. They aren't to scale.

Line 1: Top (10 m up) to A1 (10 m up), at E 105 N 5
  *****                                                      *****
       *******                                        *******
              *********                      *********
                       **********************


  ###                                                          ###
  ###                                                          ###
  ##########                                            ##########
  ################                                ################
  ################                                ################
  ######################                    ######################
  ############################~      ~############################
  ############################~~~~~~~~############################
  From tower  Ground   Cable  Clearance  Required  Stream
        5.00  100.00  109.05       9.05         2
       25.00   96.00  106.25      10.25         2
       35.00   94.00  105.45      11.45         2
       45.00   92.00  105.05      13.05         2
       50.00   90.00  105.00      15.00        15  Seep
       55.00   92.00  105.05      13.05         2
       65.00   94.00  105.45      11.45         2
       75.00   96.00  106.25      10.25         2
       85.00   98.00  107.45       9.45         2
       95.00  100.00  109.05       9.05         2

UNREACHABLE PATCHES
  Patch  Timber m³  Cells  Eastings  Northings  Why
      1        5.0      1  50 to 60  0 to 10    in a stream's protected strip

LINES CONSIDERED
  Tower site  Safe  Used  Refused
  Top            1     1
