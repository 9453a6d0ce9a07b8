team,agree,neutral,disagree
Design,9,2,1
Sales,2,3,8
Support,5,4,3
Legal,1,1,0
