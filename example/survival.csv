age,female,male
newborn,0.9946,0.9935
0 to 4,0.9988,0.9985
5 to 9,0.9994,0.9992
10 to 14,0.9988,0.9975
15 to 19,0.9978,0.9945
20 to 24,0.997,0.9925
25 to 29,0.996,0.991
30 to 34,0.9948,0.9892
35 to 39,0.993,0.9866
40 to 44,0.99,0.9825
45 to 49,0.9848,0.9748
50 to 54,0.977,0.962
55 to 59,0.966,0.944
60 to 64,0.951,0.921
65 to 69,0.926,0.888
70 to 74,0.882,0.833
75 to 79,0.806,0.742
80 to 84,0.68,0.604
85+,0.42,0.36
