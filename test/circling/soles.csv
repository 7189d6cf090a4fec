id,length,width,material,thickness
S0,250,98,m1,4
S1,250,101,m2,4
S2,277,104,m1,4
S3,267,107,m2,4
S4,269,104,m1,4
S5,270,100,m1,4
S6,255,92,m1,4
S7,251,95,m2,4
S8,283,104,m1,4
S9,285,109,m1,4
S10,265,103,m1,4
S11,272,98,m1,4
S12,265,105,m1,4
S13,271,105,m1,4
S14,265,99,m1,4
S15,258,101,m2,4
S16,258,93,m1,4
S17,251,95,m1,4
S18,283,104,m1,4
S19,282,108,m1,4
S20,302,115,m2,4
S21,310,119,m2,4
S22,262,103,m1,4
S23,272,98,m1,4
S24,271,99,m2,4
S25,278,100,m2,4
S26,289,102,m1,4
S27,284,98,m1,4
S28,260,101,m2,4
S29,269,99,m2,4
S30,287,100,m1,4
S31,278,99,m1,4
S32,288,112,m1,4
S33,281,107,m1,4
S34,283,110,m1,4
S35,288,112,m1,4
S36,284,100,m1,4
S37,287,103,m1,4
S38,250,89,m1,4
S39,250,93,m1,4
S40,286,103,m1,4
S41,278,101,m1,4
S42,295,111,m1,4
S43,291,108,m1,4
S44,269,105,m2,4
S45,271,110,m2,4
S46,283,108,m2,4
S47,282,111,m2,4
S48,276,110,m1,4
S49,267,106,m1,4
S50,262,99,m1,4
S51,269,100,m1,4
S52,300,115,m2,4
S53,299,120,m2,4
S54,264,95,m2,4
S55,274,90,m2,4
S56,249,88,m1,4
S57,250,91,m1,4
S58,240,96,m1,4
S59,246,92,m2,4
S60,293,106,m1,4
S61,295,107,m1,4
S62,298,115,m2,4
S63,300,115,m2,4
S64,276,109,m2,4
S65,279,108,m2,4
S66,275,103,m1,4
S67,267,103,m1,4
S68,296,110,m2,4
S69,293,113,m1,4
S70,278,107,m2,4
S71,273,103,m2,4
S72,272,109,m2,4
S73,267,114,m2,4
S74,225,83,m2,4
S75,221,87,m2,4
S76,304,114,m1,4
S77,306,114,m1,4
S78,276,103,m2,4
S79,270,107,m2,4
S80,269,97,m1,4
S81,266,93,m1,4
S82,265,103,m1,4
S83,256,103,m2,4
S84,288,109,m1,4
S85,290,104,m1,4
S86,271,97,m1,4
S87,268,94,m1,4
S88,247,99,m1,4
S89,240,99,m1,4
S90,284,106,m1,4
S91,294,101,m1,4
S92,231,90,m2,4
S93,240,87,m2,4
S94,272,107,m1,4
S95,275,103,m1,4
S96,292,112,m2,4
S97,298,116,m2,4
S98,257,94,m2,4
S99,258,91,m2,4
S100,291,110,m2,4
S101,299,113,m2,4
S102,248,98,m2,4
S103,254,100,m2,4
S104,256,89,m1,4
S105,253,93,m1,4
S106,270,98,m2,4
S107,267,99,m2,4
S108,272,101,m2,4
S109,274,97,m1,4
S110,302,117,m1,4
S111,298,113,m1,4
S112,290,111,m2,4
S113,298,109,m2,4
S114,310,117,m2,4
S115,313,120,m1,4
S116,300,109,m2,4
S117,304,104,m2,4
S118,301,110,m2,4
S119,299,112,m2,4
S120,316,115,m2,4
S121,312,110,m2,4
S122,284,109,m1,4
S123,287,104,m1,4
S124,263,101,m2,4
S125,267,105,m2,4
S126,270,105,m2,4
S127,263,100,m2,4
S128,279,106,m2,4
S129,281,103,m2,4
S130,294,112,m2,4
S131,292,116,m2,4
S132,243,94,m2,4
S133,247,96,m2,4
S134,245,85,m2,4
S135,241,83,m2,4
S136,281,109,m2,4
S137,285,106,m2,4
S138,274,98,m2,4
S139,268,94,m2,4
S140,261,104,m2,4
S141,266,108,m2,4
S142,286,113,m2,4
S143,276,108,m2,4
S144,273,105,m1,4
S145,275,103,m1,4
S146,252,95,m2,4
S147,256,94,m2,4
S148,263,102,m2,4
S149,269,103,m2,4
S150,276,99,m1,4
S151,270,100,m1,4
S152,254,98,m1,4
S153,256,97,m1,4
S154,259,103,m1,4
S155,258,108,m1,4
S156,314,119,m1,4
S157,309,123,m1,4
S158,243,90,m1,4
S159,250,93,m1,4
