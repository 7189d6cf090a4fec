id,length,width,material,thickness
S1,300,112,rubber,4
S2,300,112,rubber,4
S3,255,95,leather,5
S4,260,98,leather,5
S5,276,102,crepe,6
S6,270,100,crepe,6
S7,312,118,rubber,6
S8,305,115,leather,3.5
