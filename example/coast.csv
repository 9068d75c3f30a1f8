name,x,y
Coast,86,23
Coast,88,24
Coast,90,25
Coast,102,44
Coast,116,54
Coast,120,60
