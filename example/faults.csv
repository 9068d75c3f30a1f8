name,x,y
Basin,42,30
Basin,52,44
Basin,66,54
Basin,76,68
Ridge,20,54
Ridge,28,64
Ridge,44,78
Coast,88,24
Coast,102,44
Coast,116,54
