age,annual_rate
0 to 4,0
5 to 9,0
10 to 14,0.0002
15 to 19,0.014
20 to 24,0.061
25 to 29,0.096
30 to 34,0.098
35 to 39,0.053
40 to 44,0.012
45 to 49,0.001
50 to 54,0
55 to 59,0
60 to 64,0
65 to 69,0
70 to 74,0
75 to 79,0
80 to 84,0
85+,0
