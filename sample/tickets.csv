id,left_length,left_width,right_length,right_width
T1,245,88,245,88
T2,288,104,290,105
T3,270,96,262,94
T4,286,102,286,102
T5,310,112,304,110
T6,296,108,296,108
