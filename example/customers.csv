id,name,country,referrer,last_order
1,Ana,PT,3,12
2,Bo,SE,,13
3,"Cole, Jr.",US,4,15
4,Dee,US,3,
5,Eli,SE,1,16
