     0  10:00:58;00 to 10:00:59;00, forward, ending at speed 1.01
 49395  gap of 11084 samples
 60479  10:00:59;08 to 10:01:01;11, forward, ending at speed 1.03
157573  jump from 10:01:01;11 to 14:30:00;00
157573  14:30:00;00 to 14:30:02;24, forward, ending at speed 1.06
287675  gap of 497 samples
288172  14:30:02;24 to 14:30:00;26, reverse, ending at speed 2.00
335419  gap of 581 samples
