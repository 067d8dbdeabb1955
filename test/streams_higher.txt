DRAFT WORK ORDER: Gully
For the engineer to review. Tension, payload and anchor strength aren't checked.
Coarse grid: 10 m cells can hide a crest and overstate clearance. Survey each line.
Lengths are in metres, and bearings are from grid north.

  Cable          200, of which 30 is for rigging
  Sag allowance  5% of the span
  Clearance      2 over ground, 8 over streams
                 16.5 over River
  Lateral reach  4
  Ground         90.00 to 100.00

  Tower setups   1 (0 moves)
  Lines          1
  Credited       20.0 m³
  Unreachable    5.0 m³
  All timber     25.0 m³

Setup 1: Top, at E 5 N 5, for 20.0 m³
  Line  Anchor  Bearing    Span   Sag  Cable needed  Least margin  Timber m³
     1  A2        90.0°  100.00  5.00        130.75          0.35       20.0

CLEARANCE PROFILES
Each row is the tightest place in one part of the span, or in one stream crossing.
The sketches have the tower at the left and ~ for a stream's strip. They aren't to scale.

Line 1: Top (10 m up) to A2 (14 m up), at E 105 N 5
                                                             *****
                                                       ******
  ******                                       ********
        *************             *************
                     *************



  ###                                                          ###
  ##########                                            ##########
  ################                                ################
  ######################                    ######################
  ############################~      ~############################
  ############################~~~~~~~~############################
  From tower  Ground   Cable  Clearance  Required  Stream
        5.00  100.00  109.25       9.25         2
       25.00   96.00  107.25      11.25         2
       35.00   94.00  106.85      12.85         2
       40.00   92.00  106.80      14.80         2
       45.00   90.00  106.85      16.85      16.5  River
       55.00   92.00  107.25      15.25         2
       65.00   94.00  108.05      14.05         2
       75.00   96.00  109.25      13.25         2
       85.00   98.00  110.85      12.85         2
       95.00  100.00  112.85      12.85         2

UNREACHABLE PATCHES
  Patch  Timber m³  Cells  Eastings  Northings  Why
      1        5.0      1  50 to 60  0 to 10    in a stream's protected strip

LINES CONSIDERED
  Tower site  Safe  Used  Refused
  Top            1     1  1 too low over a stream
