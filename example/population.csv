age,female,male
0 to 4,2710,2840
5 to 9,2890,3020
10 to 14,3040,3190
15 to 19,3110,3270
20 to 24,2860,3010
25 to 29,2950,3060
30 to 34,3180,3240
35 to 39,3260,3290
40 to 44,3150,3170
45 to 49,3020,3010
50 to 54,3240,3190
55 to 59,3480,3370
60 to 64,3560,3380
65 to 69,3170,2930
70 to 74,2580,2280
75 to 79,1830,1520
80 to 84,1210,890
85+,1290,730
