name,x,y
Airfield,70,32
Quarry,-5,70
Lighthouse,128,46
Island,135,10
Summit,30,105
