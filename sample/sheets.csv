candidate,version,answers
ana,1,ACBBCBDABDBD
ben,2,DBCBBAABDCAA
chloe,3,CBADA*C-CBBB
dev,4,B-CBCCAC*BAD
eli,3,DBDBBAABDCAA
fay,,ACBBCBDABDCD
gus,4,ABCA
