DRAFT WORK ORDER: Shoulder
For the engineer to review. Tension, payload, anchor strength and tree strength aren't checked.
Coarse grid: 10 m cells can hide a crest and overstate clearance. Survey each line.
Lengths are in metres, and bearings are from grid north.

  Cable          300, of which 30 is for rigging
  Sag allowance  4.96% of the span
  Clearance      2 over ground, 8 over streams
  Lateral reach  4
  Ground         140.00 to 201.00

  Tower setups   1 (0 moves)
  Lines          1
  Credited       30.0 m³
  Unreachable    0.0 m³
  All timber     30.0 m³

Setup 1: Top, at E 5 N 5, for 30.0 m³
  Line  Anchor  Bearing    Span   Sag  Cable needed  Least margin  Timber m³
     1  A1        90.0°  200.00  3.48        243.73          4.02       30.0
  Line 1 jack: Miro (12 m up), at E 75 N 5, 70.00 from the tower, break 8.6%
  Line 1 jack: Rata (12 m up), at E 135 N 3, 130.00 from the tower, break 20.0%

CLEARANCE PROFILES
Each row is the tightest place in one part of the span, or in one stream crossing.
The sketches have the tower at the left and ~ for a stream's strip. They aren't to scale.

Line 1: Top (20 m up) to A1 (12 m up), at E 205 N 5
  ******
        *******
               ***********
  ###########             *****
  ########################     *****
  ##############################    ********
  #####################################     ***
  ###########################################  ***
  ##############################################  ***
  ################################################## ****
  ####################################################~  ****
  ####################################################~      *****
  ####################################################~~~~~##
  ####################################################~~~~~#######
  From tower  Ground   Cable  Clearance  Required  Stream
       25.00  198.00  211.45      13.45         2
       45.00  196.00  207.16      11.16         2
       55.00  195.00  205.87      10.87         2
       85.00  190.00  198.26       8.26         2
       95.00  187.00  194.60       7.60         2
      115.00  181.00  189.26       8.26         2
      145.00  170.00  177.16       7.16         2
      165.00  160.00  166.02       6.02         2
      175.00  146.00  161.31      15.31         8  Creek
      185.00  150.00  157.16       7.16         2
      195.00  145.00  153.57       8.57         2

UNREACHABLE PATCHES
  None.

LINES CONSIDERED
  Tower site  Safe  Used  Refused
  Top            1     1
