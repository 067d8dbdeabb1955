ncols 40
nrows 28
xllcorner 1652000
yllcorner 5421000
cellsize 10
NODATA_value -9999
0 0 0 0 0 0 0 0 0 0 0 0 0 0 0 0 0 0 0 0 0 0 0 0 0 0 0 0 0 0 0 0 0 0 0 0 0 0 0 0
0 0 0 0 0 0 0 0 0 0 0 0 0 0 0 0 0 0 0 0 0 0 0 0 0 0 0 0 0 0 0 0 0 0 0 0 0 0 0 0
0 0 0 0 0 0 0 0 0 0 0 0 0 0 0 0 0 0 0 0 0 0 0 0 0 0 0 0 0 0 0 0 0 0 0 0 0 0 0 0
0 0 0 0 0 0 0 0 0 0 0 0 0 0 0 0 0 0 0 0 0 0 0 0 0 0 0 0 0 0 0 0 0 0 0 0 0 0 0 0
0 0 6.4 6.6 6.7 6.8 6.9 7.0 7.0 7.0 7.0 7.0 6.9 6.8 6.7 6.6 6.4 6.3 6.1 5.9 5.8 5.6 5.5 5.3 5.2 5.2 5.1 5.1 5.0 5.1 5.1 5.2 5.3 5.4 5.5 5.7 5.8 6.0 0 0
0 0 6.5 6.6 6.8 6.9 7.0 7.0 7.1 7.1 7.1 7.0 7.0 6.9 6.8 6.6 6.5 6.3 6.2 6.0 5.8 5.7 5.5 5.4 5.3 5.2 5.1 5.1 5.1 5.1 5.2 5.2 5.3 5.4 5.6 5.7 5.9 6.1 0 0
0 0 6.5 6.6 6.8 6.9 7.0 7.0 7.1 7.1 7.1 7.0 7.0 6.9 6.8 6.6 6.5 6.3 6.2 6.0 5.8 5.7 5.5 5.4 5.3 5.2 5.1 5.1 5.1 5.1 5.2 5.2 5.3 5.4 5.6 5.7 5.9 6.1 0 0
0 0 6.5 6.6 6.7 6.8 6.9 7.0 7.0 7.0 7.0 7.0 6.9 6.8 6.7 6.6 6.4 6.3 6.1 5.9 5.8 5.6 5.5 5.3 5.2 5.2 5.1 5.1 5.0 5.1 5.1 5.2 5.3 5.4 5.5 5.7 5.8 6.0 0 0
0 0 6.4 6.5 6.6 6.7 6.8 6.9 6.9 7.0 6.9 6.9 6.8 6.7 6.6 6.5 6.3 6.2 6.0 5.8 5.7 5.5 5.4 5.3 5.1 5.1 5.0 5.0 5.0 5.0 5.0 5.1 5.2 5.3 5.4 5.6 5.8 5.9 0 0
0 0 6.2 6.4 6.5 6.6 6.7 6.8 6.8 6.8 6.8 6.8 6.7 6.6 6.5 6.4 6.2 6.0 5.9 5.7 5.6 5.4 5.3 5.1 5.0 4.9 4.9 4.8 4.8 4.8 4.9 5.0 5.1 5.2 5.3 5.5 5.6 5.8 0 0
0 0 6.1 6.2 6.4 6.5 6.6 6.6 6.7 6.7 6.7 6.6 6.5 6.4 6.3 6.2 6.1 5.9 5.7 5.6 5.4 5.2 5.1 5.0 4.9 4.8 4.7 4.7 4.7 4.7 4.7 4.8 4.9 5.0 5.2 5.3 5.5 5.6 0 0
0 0 5.9 6.1 6.2 6.3 6.4 6.5 6.5 6.5 6.5 6.4 6.4 6.3 6.2 6.0 5.9 5.7 5.6 5.4 5.2 5.1 4.9 4.8 4.7 4.6 4.5 4.5 4.5 4.5 4.6 4.6 4.7 4.9 5.0 5.1 5.3 5.5 0 0
0 0 5.7 5.9 0 0 0 0 0 0 0 0 0 0 0 0 0 0 5.4 5.2 5.1 4.9 4.8 4.6 4.5 4.4 4.4 4.3 4.3 4.4 4.4 4.5 4.6 4.7 4.8 5.0 5.1 5.3 0 0
0 0 0 0 0 0 0 0 0 0 0 0 0 0 0 0 0 0 0 0 0 4.7 4.6 4.5 4.4 4.3 4.2 4.2 4.2 4.2 4.2 4.3 4.4 4.5 4.7 4.8 5.0 5.1 0 0
0 0 0 0 0 0 5.9 6.0 6.0 6.0 6.0 6.0 5.9 5.8 5.7 5.6 0 0 0 0 0 0 0 0 4.2 4.2 4.1 4.1 4.0 4.1 4.1 4.2 4.3 4.4 4.5 4.7 4.8 5.0 0 0
0 0 5.4 5.5 5.6 5.7 5.8 5.9 5.9 6.0 5.9 5.9 5.8 5.7 5.6 5.5 5.3 5.2 5.0 4.8 0 0 0 0 0 0 0 0 4.0 4.0 4.0 4.1 4.2 4.3 4.4 4.6 4.8 4.9 0 0
0 0 5.3 5.5 5.6 5.7 5.8 5.9 5.9 5.9 5.9 5.8 5.8 5.7 5.6 5.4 5.3 5.1 5.0 4.8 4.6 4.5 4.3 0 0 0 0 0 0 0 0 0 0 0 0 0 0 0 0 0
0 0 5.3 5.5 5.6 5.7 5.8 5.9 5.9 5.9 5.9 5.8 5.8 5.7 5.6 5.4 5.3 5.1 5.0 4.8 4.6 4.5 4.3 4.2 4.1 4.0 0 0 0 0 0 0 0 0 0 0 0 0 0 0
0 0 5.4 5.5 5.6 5.7 5.8 5.9 5.9 6.0 5.9 5.9 5.8 5.7 5.6 5.5 5.3 5.2 5.0 4.8 4.7 4.5 4.4 4.3 4.1 4.1 4.0 4.0 4.0 4.0 4.0 4.1 4.2 4.3 4.4 4.6 4.8 4.9 0 0
0 0 5.5 5.6 5.7 5.8 5.9 6.0 6.0 6.0 6.0 6.0 5.9 5.8 5.7 5.6 5.4 5.3 5.1 4.9 4.8 4.6 4.5 4.3 4.2 4.2 4.1 4.1 4.0 4.1 4.1 4.2 4.3 4.4 4.5 4.7 4.8 5.0 0 0
0 0 5.6 5.7 5.9 6.0 6.1 6.1 6.2 6.2 6.2 6.1 6.0 6.0 5.8 5.7 5.6 5.4 5.2 5.1 4.9 4.7 4.6 4.5 4.4 4.3 4.2 4.2 4.2 4.2 4.2 4.3 4.4 4.5 4.7 4.8 5.0 5.1 0 0
0 0 5.7 5.9 6.0 6.1 6.2 6.3 6.3 6.3 6.3 6.3 6.2 6.1 6.0 5.9 5.7 5.6 5.4 5.2 5.1 4.9 4.8 4.6 4.5 4.4 4.4 4.3 4.3 4.4 4.4 4.5 4.6 4.7 4.8 5.0 5.1 5.3 0 0
0 0 5.9 6.1 6.2 6.3 6.4 6.4 6.5 6.5 6.5 6.4 6.4 6.3 6.2 6.0 5.9 5.7 5.6 5.4 5.2 5.1 4.9 4.8 4.7 4.6 4.5 4.5 4.5 4.5 4.6 4.6 4.7 4.9 5.0 5.1 5.3 5.5 0 0
0 0 6.1 6.2 6.4 6.5 6.6 6.6 6.7 6.7 6.7 6.6 6.5 6.4 6.3 6.2 6.1 5.9 5.7 5.6 5.4 5.2 5.1 5.0 4.9 4.8 4.7 4.7 4.7 4.7 4.7 4.8 4.9 5.0 5.2 5.3 5.5 5.6 0 0
0 0 6.2 6.4 6.5 6.6 6.7 6.8 6.8 6.8 6.8 6.8 6.7 6.6 6.5 6.4 6.2 6.0 5.9 5.7 5.6 5.4 5.3 5.1 5.0 4.9 4.9 4.8 4.8 4.8 4.9 5.0 5.1 5.2 5.3 5.5 5.6 5.8 0 0
0 0 0 0 0 0 0 0 0 0 0 0 0 0 0 0 0 0 0 0 0 0 0 0 0 0 0 0 0 0 0 0 0 0 0 0 0 0 0 0
0 0 0 0 0 0 0 0 0 0 0 0 0 0 0 0 0 0 0 0 0 0 0 0 0 0 0 0 0 0 0 0 0 0 0 0 0 0 0 0
0 0 0 0 0 0 0 0 0 0 0 0 0 0 0 0 0 0 0 0 0 0 0 0 0 0 0 0 0 0 0 0 0 0 0 0 0 0 0 0
