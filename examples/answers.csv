id,shift,would stay
1,day,yes
2,day,yes
3,night,no
4,day,yes
5,night,no
6,night,
7,night,no
