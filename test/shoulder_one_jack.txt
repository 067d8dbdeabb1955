DRAFT WORK ORDER: Shoulder
For the engineer to review. Tension, payload, anchor strength and tree strength aren't checked.
Coarse grid: 10 m cells can hide a crest and overstate clearance. Survey each line.
Lengths are in metres, and bearings are from grid north.

  Cable          300, of which 30 is for rigging
  Sag allowance  4.95% of the span
  Clearance      2 over ground, 8 over streams
  Lateral reach  4
  Ground         136.00 to 201.00

  Tower setups   1 (0 moves)
  Lines          1
  Credited       30.0 m³
  Unreachable    0.0 m³
  All timber     30.0 m³

Setup 1: Top, at E 5 N 5, for 30.0 m³
  Line  Anchor  Bearing    Span   Sag  Cable needed  Least margin  Timber m³
     1  A1        90.0°  200.00  5.45        245.99          1.05       30.0
  Line 1 jack: Kauri (10 m up), at E 95 N 12, 90.00 from the tower, break 30.0%

CLEARANCE PROFILES
Each row is the tightest place in one part of the span, or in one stream crossing.
The sketches have the tower at the left and ~ for a stream's strip. They aren't to scale.

Line 1: Top (20 m up) to A1 (11 m up), at E 205 N 5
  ******
        *******
               ****************
  ##############               ***
  ##############################  ***
  ################################## ***
  ##################################### ***
  ######################################## ****
  #############################################****
  #################################################****
  #####################################################*****
  ########################################################  *****
  ###########################################################    *
  ################################################################
  From tower  Ground   Cable  Clearance  Required  Stream
       25.00  198.00  211.42      13.42         2
       45.00  196.00  206.54      10.54         2
       65.00  194.00  203.42       9.42         2
       75.00  193.00  202.52       9.52         2
      105.00  186.00  191.93       5.93         2
      125.00  176.00  179.77       3.77         2
      145.00  166.00  169.05       3.05         2
      155.00  161.00  164.23       3.23         2
      175.00  151.00  155.67       4.67         2
      195.00  141.00  148.55       7.55         2

UNREACHABLE PATCHES
  None.

LINES CONSIDERED
  Tower site  Safe  Used  Refused
  Top            1     1
