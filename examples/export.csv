shift,awful,poor,don't know,fair,good,great,n/a
Day,1,2,1,4,6,4,0
Night,4,5,3,3,2,1,1
