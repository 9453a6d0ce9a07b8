shift,awful,poor,fair,good,great
Day,1,2,4,6,4
Night,4,5,3,2,1
