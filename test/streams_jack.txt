DRAFT WORK ORDER: Gully
For the engineer to review. Tension, payload, anchor strength and tree strength aren't checked.
Coarse grid: 10 m cells can hide a crest and overstate clearance. Survey each line.
Lengths are in metres, and bearings are from grid north.

  Cable          200, of which 30 is for rigging
  Sag allowance  5% of the span
  Clearance      2 over ground, 8 over streams
                 16.5 over River
  Lateral reach  4
  Ground         90.00 to 100.00

  Tower setups   1 (0 moves)
  Lines          1
  Credited       20.0 m³
  Unreachable    5.0 m³
  All timber     25.0 m³

Setup 1: Top, at E 5 N 5, for 20.0 m³
  Line  Anchor  Bearing    Span   Sag  Cable needed  Least margin  Timber m³
     1  A1        90.0°  100.00  3.00        130.75          2.75       20.0
  Line 1 jack: Kauri (20 m up), at E 45 N 5, 40.00 from the tower, break 8.4%

CLEARANCE PROFILES
Each row is the tightest place in one part of the span, or in one stream crossing.
The sketches have the tower at the left and ~ for a stream's strip. They aren't to scale.

Line 1: Top (10 m up) to A1 (10 m up), at E 105 N 5
                       **********
  *********************          ******                      *****
                                       **********************




  ###                                                          ###
  ##########                                            ##########
  ##########                                            ##########
  ################                                ################
  ######################                    ######################
  ############################~      ~############################
  ############################~~~~~~~~############################
  From tower  Ground   Cable  Clearance  Required  Stream
        5.00  100.00  109.37       9.37         2
       15.00   96.00  108.87      12.87         2
       25.00   94.00  109.37      15.37         2
       35.00   92.00  110.87      18.87         2
       55.00   90.00  109.25      19.25      16.5  River
       65.00   92.00  108.24      16.24         2
       75.00   94.00  107.91      13.91         2
       75.00   96.00  107.91      11.91         2
       85.00   98.00  108.25      10.25         2
       95.00  100.00  109.24       9.24         2

UNREACHABLE PATCHES
  Patch  Timber m³  Cells  Eastings  Northings  Why
      1        5.0      1  50 to 60  0 to 10    in a stream's protected strip

LINES CONSIDERED
  Tower site  Safe  Used  Refused
  Top            1     1
