name,x,y
ALD,10,20
BRK,40,5
CDR,75,10
DUN,105,30
ELK,110,65
FOX,85,90
GAP,50,95
HAW,20,75
IVY,35,45
JUN,60,45
KNO,85,45
LAV,62.5,70
MES,55,25
MES2,55,25
