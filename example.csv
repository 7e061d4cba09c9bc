roll,total,maths,born,category,quota
A1,280,95,2008-05-01,GEN,
A2,291.5,99,2008-11-12,OBC,sports
A3,280,,2007-12-30,SC,pwd;sports
A4,280,95,2008-05-01,OBC,
A5,280,95,2008-02-14,GEN,pwd
A6,280,0,2008-07-07,SC,
A7,-4,-2,2009-01-20,OBC,sports
