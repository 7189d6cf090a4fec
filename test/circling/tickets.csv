id,left_length,left_width,right_length,right_width
T0,244,92,244,95
T1,271,98,261,101
T2,263,98,264,94
T3,249,86,245,89
T4,277,98,279,103
T5,259,97,266,92
T6,259,99,265,99
T7,259,93,252,95
T8,252,87,245,89
T9,277,98,276,102
T10,296,109,304,113
T11,256,97,266,92
T12,265,93,272,94
T13,283,96,278,92
T14,254,95,263,93
T15,281,94,272,93
T16,282,106,275,101
T17,277,104,282,106
T18,278,94,281,97
T19,244,83,244,87
T20,280,97,272,95
T21,289,105,285,102
T22,263,99,265,104
T23,277,102,276,105
T24,270,104,261,100
T25,256,93,263,94
T26,294,109,293,114
T27,258,89,268,84
T28,243,82,244,85
T29,234,90,240,86
T30,287,100,289,101
T31,292,109,294,109
T32,270,103,273,102
T33,269,97,261,97
T34,290,104,287,107
T35,272,101,267,97
T36,266,103,261,108
T37,219,77,215,81
T38,298,108,300,108
T39,270,97,264,101
T40,263,91,260,87
T41,259,97,250,97
T42,282,103,284,98
T43,265,91,262,88
T44,241,93,234,93
T45,278,100,288,95
T46,225,84,234,81
T47,266,101,269,97
T48,286,106,292,110
T49,251,88,252,85
T50,285,104,293,107
T51,242,92,248,94
T52,250,83,247,87
T53,264,92,261,93
T54,266,95,268,91
T55,296,111,292,107
T56,284,105,292,103
T57,304,111,307,114
T58,294,103,298,98
T59,295,104,293,106
T60,310,109,306,104
T61,278,103,281,98
T62,257,95,261,99
T63,264,99,257,94
T64,273,100,275,97
T65,288,106,286,110
T66,237,88,241,90
T67,239,79,235,77
T68,275,103,279,100
T69,268,92,262,88
T70,255,98,260,102
T71,280,107,270,102
T72,267,99,269,97
T73,246,89,250,88
T74,257,96,263,97
T75,270,93,264,94
T76,248,92,250,91
T77,253,97,252,102
T78,308,113,303,117
T79,237,84,244,87
