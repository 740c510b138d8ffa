# Every sensor drifts up by 1 Pa a second. W2 and S1 swap tubes before run 2,
# and S2's tube is blocked during it.
SENSORS 4 RANGE 500
ZERO 0    0   0
          0   0
RUN 1 DIRECTION 0 Q 100
SAMPLE 1  51  71
         -19 -29
SAMPLE 2  77  62
         -38 -18
SAMPLE 3  43  93
         -17 -57
ZERO 4    4   4
          4   4
RUN 2 DIRECTION 90 Q 100
SAMPLE 5 -25  65
         -35  12
SAMPLE 6 -74  86
         -14  13
SAMPLE 7 -33  57
         -43  14
ZERO 8    8   8
          8   8
