# A made-up panel, measured in cd/m² with straight registers. Levels 0, 512 and 1023 were repeated.
# level reading
0 0.12
64 0.438
128 1.463
192 3.303
256 6.093
320 9.98
384 15.092
448 21.509
512 29.231
576 38.173
640 48.171
704 59.011
768 70.477
832 82.396
896 94.685
960 107.375
1023 120.4
0 0.124
512 29.631
512 29.131
1023 120.6
