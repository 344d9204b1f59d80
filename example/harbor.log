# Five moorings over four seasons. Parts run from the seabed to the buoy.
2022-10-03 B3: C1 32x12 used 30.5@0 29.8@12; S1 25 new 25; C2 20x8 new 20@0 20@4 20@8
2022-10-03 B7: C1 32x10 new 32@0 32@10; S1 25 new 25; C2 20x6 used 18@0 19@6
2022-10-04 B9: C1 38x15 used 36@0 35.5@15; S1 28 used 25.9; C2 22x9 new

2023-10-02 B3: C1 32x12 30.4@0 29.4@12; S1 25 24.3; C2 20x8 18.9@0 19.6@4 19.8@8
2023-10-02 B7: C1 32x10 31.9@0 31.5@10; S1 25 24.1; C2 20x6 16.9@0 18.8@6
2023-10-03 B9: C1 38x15 35.9@0 35.2@15; S1 28 24.8; C2 22x9 21.4@0 21.9@9

# B3's riser is turned, to put its good end where the wear is. B7 gets a new shackle.
2024-10-07 B3: C1 32x12 30.3@0 29@12; S1 25 23.7; C2 20x8 rev 19.6@0 19.2@4 17.8@8
2024-10-07 B7: C1 32x10 31.8@0 31@10; S1 25 new 25; C2 20x6 15.8@0 18.6@6

# B7 takes B3's riser, less its worn end, and B3 gets a new one.
2025-10-06 B3: C1 32x12 30.2@0 28.6@12; S1 25 23; C2 20x8 new 20@0 20@4 20@8
2025-10-06 B7: C1 32x10 31.7@0 30.6@10; S1 25 24.2; C2 20x6 from:B3/C2 cut:0/2 18.5@0 18.8@4
2025-10-07 B9: C1 38x15 35.7@0 34.6@15; S1 28 22.4; C2 22x9 20.3@0 21.6@9

# B4 has worn fast since it was laid. B5 is taken out of service, so its parts become spares.
2022-10-05 B4: C1 20x8 new; S1 25 new; C2 16x4 new
2022-10-05 B5: S1 25 new; C1 16x6 new
2025-10-08 B4: C1 20x8 17.3@0 19.8@8; S1 25 21.5; C2 16x4 13.5@0 13.9@4
2025-10-08 B5: S1 25 24.6; C1 16x6 13.2@0 15.5@3 15.7@6
2025-10-09 B5: lifted
