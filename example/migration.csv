age,female,male
0 to 4,40,45
5 to 9,55,55
10 to 14,30,35
15 to 19,-60,-50
20 to 24,-210,-190
25 to 29,90,80
30 to 34,140,135
35 to 39,95,100
40 to 44,50,55
45 to 49,30,30
50 to 54,20,20
55 to 59,25,20
60 to 64,45,40
65 to 69,50,50
70 to 74,15,20
75 to 79,-10,-5
80 to 84,-15,-10
85+,-10,-5
