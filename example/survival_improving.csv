from_year,age,female,male
2025,newborn,0.9946,0.9935
2025,0 to 4,0.9988,0.9985
2025,5 to 9,0.9994,0.9992
2025,10 to 14,0.9988,0.9975
2025,15 to 19,0.9978,0.9945
2025,20 to 24,0.997,0.9925
2025,25 to 29,0.996,0.991
2025,30 to 34,0.9948,0.9892
2025,35 to 39,0.993,0.9866
2025,40 to 44,0.99,0.9825
2025,45 to 49,0.9848,0.9748
2025,50 to 54,0.977,0.962
2025,55 to 59,0.966,0.944
2025,60 to 64,0.951,0.921
2025,65 to 69,0.926,0.888
2025,70 to 74,0.882,0.833
2025,75 to 79,0.806,0.742
2025,80 to 84,0.68,0.604
2025,85+,0.42,0.36
2030,newborn,0.9949,0.9938
2030,0 to 4,0.9989,0.9986
2030,5 to 9,0.9994,0.9992
2030,10 to 14,0.9989,0.9976
2030,15 to 19,0.9979,0.9948
2030,20 to 24,0.9971,0.9929
2030,25 to 29,0.9962,0.9914
2030,30 to 34,0.9951,0.9897
2030,35 to 39,0.9933,0.9873
2030,40 to 44,0.9905,0.9834
2030,45 to 49,0.9855,0.976
2030,50 to 54,0.9781,0.9639
2030,55 to 59,0.9677,0.9467
2030,60 to 64,0.9534,0.9249
2030,65 to 69,0.9296,0.8935
2030,70 to 74,0.8878,0.8412
2030,75 to 79,0.8155,0.7546
2030,80 to 84,0.6957,0.6234
2030,85+,0.4484,0.3914
2035,newborn,0.9951,0.9941
2035,0 to 4,0.9989,0.9986
2035,5 to 9,0.9995,0.9993
2035,10 to 14,0.9989,0.9977
2035,15 to 19,0.998,0.995
2035,20 to 24,0.9973,0.9932
2035,25 to 29,0.9964,0.9919
2035,30 to 34,0.9953,0.9902
2035,35 to 39,0.9937,0.9879
2035,40 to 44,0.991,0.9842
2035,45 to 49,0.9863,0.9772
2035,50 to 54,0.9792,0.9656
2035,55 to 59,0.9693,0.9494
2035,60 to 64,0.9557,0.9286
2035,65 to 69,0.9331,0.8987
2035,70 to 74,0.8933,0.849
2035,75 to 79,0.8245,0.7667
2035,80 to 84,0.7106,0.6419
2035,85+,0.4755,0.4212
2040,newborn,0.9954,0.9944
2040,0 to 4,0.999,0.9987
2040,5 to 9,0.9995,0.9993
2040,10 to 14,0.999,0.9978
2040,15 to 19,0.9981,0.9953
2040,20 to 24,0.9974,0.9935
2040,25 to 29,0.9966,0.9923
2040,30 to 34,0.9955,0.9907
2040,35 to 39,0.994,0.9885
2040,40 to 44,0.9914,0.9849
2040,45 to 49,0.9869,0.9783
2040,50 to 54,0.9802,0.9673
2040,55 to 59,0.9708,0.9518
2040,60 to 64,0.9579,0.9321
2040,65 to 69,0.9364,0.9037
2040,70 to 74,0.8985,0.8564
2040,75 to 79,0.8331,0.7781
2040,80 to 84,0.7248,0.6594
2040,85+,0.5012,0.4496
2045,newborn,0.9956,0.9947
2045,0 to 4,0.999,0.9988
2045,5 to 9,0.9995,0.9993
2045,10 to 14,0.999,0.998
2045,15 to 19,0.9982,0.9955
2045,20 to 24,0.9975,0.9939
2045,25 to 29,0.9967,0.9926
2045,30 to 34,0.9957,0.9912
2045,35 to 39,0.9943,0.989
2045,40 to 44,0.9918,0.9857
2045,45 to 49,0.9876,0.9794
2045,50 to 54,0.9812,0.9689
2045,55 to 59,0.9722,0.9542
2045,60 to 64,0.9599,0.9354
2045,65 to 69,0.9395,0.9084
2045,70 to 74,0.9035,0.8634
2045,75 to 79,0.8413,0.789
2045,80 to 84,0.7383,0.6761
2045,85+,0.5256,0.4765
2050,newborn,0.9958,0.9949
2050,0 to 4,0.9991,0.9988
2050,5 to 9,0.9995,0.9994
2050,10 to 14,0.9991,0.9981
2050,15 to 19,0.9983,0.9957
2050,20 to 24,0.9977,0.9942
2050,25 to 29,0.9969,0.993
2050,30 to 34,0.996,0.9916
2050,35 to 39,0.9946,0.9896
2050,40 to 44,0.9922,0.9864
2050,45 to 49,0.9882,0.9804
2050,50 to 54,0.9821,0.9704
2050,55 to 59,0.9736,0.9564
2050,60 to 64,0.9619,0.9386
2050,65 to 69,0.9424,0.9129
2050,70 to 74,0.9082,0.8701
2050,75 to 79,0.8491,0.7993
2050,80 to 84,0.7511,0.692
2050,85+,0.5489,0.5022
