order_id,line,product
10,1,tea
10,2,cup
11,1,tea
12,1,pot
13,1,cup
14,1,jam
15,1,pot
16,1,tea
