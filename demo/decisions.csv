record,sheet,question,reasons,new_reader,old_reader,darkness,erased,decision,reviewer
1,1001,4,unclear_mark,D,D,3 24 2 45,,D,R1
2,1002,3,changed,D,blank,2 3 3 24,,D,R1
3,1003,3,missing_row,,D,,,B,R2
3,1003,4,changed,D,C,3 2 2 51,,D,R2
3,1003,5,changed,C,blank,2 3 49 3,,C,R2
4,1004,3,changed,D,A,2 3 3 44,,D,R1
