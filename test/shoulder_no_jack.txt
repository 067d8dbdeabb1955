DRAFT WORK ORDER: Shoulder
For the engineer to review. Tension, payload and anchor strength aren't checked.
Coarse grid: 10 m cells can hide a crest and overstate clearance. Survey each line.
Lengths are in metres, and bearings are from grid north.

  Cable          300, of which 30 is for rigging
  Sag allowance  5.05% of the span
  Clearance      2 over ground, 8 over streams
  Lateral reach  4
  Ground         136.00 to 201.00

  Tower setups   1 (0 moves)
  Lines          1
  Credited       30.0 m³
  Unreachable    0.0 m³
  All timber     30.0 m³

Setup 1: Top, at E 5 N 5, for 30.0 m³
  Line  Anchor  Bearing    Span   Sag  Cable needed  Least margin  Timber m³
     1  A2        90.0°  190.00  9.60        224.12          0.90       30.0

CLEARANCE PROFILES
Each row is the tightest place in one part of the span, or in one stream crossing.
The sketches have the tower at the left and ~ for a stream's strip. They aren't to scale.

Line 1: Top (20 m up) to A2 (46 m up), at E 195 N 5
  ******
        ******
              ******
  ########          ********
  ##########################***********
  ###################################  ***************************
  #######################################
  ##########################################
  #############################################
  #################################################
  ####################################################
  ########################################################
  ###########################################################
  ################################################################
  From tower  Ground   Cable  Clearance  Required  Stream
       25.00  198.00  211.27      13.27         2
       45.00  196.00  205.24       9.24         2
       65.00  194.00  200.07       6.07         2
       85.00  192.00  195.74       3.74         2
       95.00  191.00  193.90       2.90         2
      115.00  181.00  190.85       9.85         2
      125.00  176.00  189.65      13.65         2
      145.00  166.00  187.87      21.87         2
      165.00  156.00  186.95      30.95         2
      176.69  146.00  186.81      40.81         2

UNREACHABLE PATCHES
  None.

LINES CONSIDERED
  Tower site  Safe  Used  Refused
  Top            2     1
