# A made-up panel with a gamma of 2.2, measured at every 16th level.
# level reading
0 -0.05
16 0.00
32 0.55
48 1.09
64 2.31
80 3.72
96 5.48
112 7.88
128 10.43
144 13.67
160 17.14
176 21.17
192 25.77
208 30.85
224 36.09
240 42.05
256 48.60
272 55.62
288 62.95
304 70.84
320 79.48
336 88.19
352 97.95
368 107.84
384 118.38
400 129.51
416 141.25
432 153.63
448 166.23
464 179.70
480 193.63
496 208.03
512 223.14
528 238.62
544 254.82
560 271.66
576 289.17
592 307.06
608 325.58
624 344.82
640 364.53
656 384.83
672 405.93
688 427.47
704 449.51
720 472.39
736 495.78
752 519.90
768 544.50
784 569.63
800 595.73
816 622.00
832 649.24
848 677.13
864 705.37
880 734.53
896 764.10
912 794.63
928 825.65
944 857.23
960 889.61
976 922.39
992 956.10
1008 990.32
1023 1023.02
