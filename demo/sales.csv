store,week_ending,sales
Airport,2026-04-05,7254
Airport,2026-04-12,7312
Airport,2026-04-19,7474
Airport,2026-04-26,7439
Airport,2026-05-03,7764
Airport,2026-05-10,8023
Airport,2026-05-17,8234
Airport,2026-05-24,8045
Airport,2026-05-31,7873
Airport,2026-06-07,7657
Airport,2026-06-14,7745
Airport,2026-06-21,7580
Airport,2026-06-28,6872
Airport,2026-07-05,7065
Airport,2026-07-12,7268
Airport,2026-07-19,6892
Airport,2026-07-26,6275
Airport,2026-08-02,6692
Airport,2026-08-09,6657
Airport,2026-08-16,6615
Airport,2026-08-23,7634
Airport,2026-08-30,7284
Airport,2026-09-06,7667
Airport,2026-09-13,7589
Airport,2026-09-20,7751
Airport,2026-09-27,8085
Brookside,2026-04-05,5942
Brookside,2026-04-12,6896
Brookside,2026-04-19,6557
Brookside,2026-04-26,6832
Brookside,2026-05-03,6307
Brookside,2026-05-10,6495
Brookside,2026-05-17,6844
Brookside,2026-05-24,6764
Brookside,2026-05-31,7034
Brookside,2026-06-07,6640
Brookside,2026-06-14,6392
Brookside,2026-06-21,6063
Brookside,2026-06-28,5746
Brookside,2026-07-05,6517
Brookside,2026-07-12,5753
Brookside,2026-07-19,5973
Brookside,2026-07-26,5572
Brookside,2026-08-02,5098
Brookside,2026-08-09,5682
Brookside,2026-08-16,6242
Brookside,2026-08-23,5690
Brookside,2026-08-30,6014
Brookside,2026-09-06,6422
Brookside,2026-09-13,6227
Brookside,2026-09-20,6936
Brookside,2026-09-27,6920
Canal,2026-04-05,8434
Canal,2026-04-12,9172
Canal,2026-04-19,8906
Canal,2026-04-26,9067
Canal,2026-05-03,8806
Canal,2026-05-10,8778
Canal,2026-05-17,8958
Canal,2026-05-24,8962
Canal,2026-05-31,9152
Canal,2026-06-07,8961
Canal,2026-06-14,8636
Canal,2026-06-21,8559
Canal,2026-06-28,8499
Canal,2026-07-05,8962
Canal,2026-07-12,8495
Canal,2026-07-19,8753
Canal,2026-07-26,8576
Canal,2026-08-02,8193
Canal,2026-08-09,8488
Canal,2026-08-16,8926
Canal,2026-08-23,8332
Canal,2026-08-30,8801
Canal,2026-09-06,9010
Canal,2026-09-13,8639
Canal,2026-09-20,9287
Canal,2026-09-27,9112
Dockyard,2026-04-05,7521
Dockyard,2026-04-12,8432
Dockyard,2026-04-19,8154
Dockyard,2026-04-26,8511
Dockyard,2026-05-03,7843
Dockyard,2026-05-10,7976
Dockyard,2026-05-17,8346
Dockyard,2026-05-24,8296
Dockyard,2026-05-31,8584
Dockyard,2026-06-07,8379
Dockyard,2026-06-14,8079
Dockyard,2026-06-21,7740
Dockyard,2026-06-28,7707
Dockyard,2026-07-05,8366
Dockyard,2026-07-12,7701
Dockyard,2026-07-19,7960
Dockyard,2026-07-26,7739
Dockyard,2026-08-02,7156
Dockyard,2026-08-09,7814
Dockyard,2026-08-16,8391
Dockyard,2026-08-23,7400
Dockyard,2026-08-30,8033
Dockyard,2026-09-06,8419
Dockyard,2026-09-13,8077
Dockyard,2026-09-20,8760
Dockyard,2026-09-27,8671
Elmwood,2026-04-05,7603
Elmwood,2026-04-12,7292
Elmwood,2026-04-19,7633
Elmwood,2026-04-26,7464
Elmwood,2026-05-03,7951
Elmwood,2026-05-10,8127
Elmwood,2026-05-17,8404
Elmwood,2026-05-24,8223
Elmwood,2026-05-31,7969
Elmwood,2026-06-07,7936
Elmwood,2026-06-14,7994
Elmwood,2026-06-21,7892
Elmwood,2026-06-28,7191
Elmwood,2026-07-05,7299
Elmwood,2026-07-12,7575
Elmwood,2026-07-19,7216
Elmwood,2026-07-26,6760
Elmwood,2026-08-02,7256
Elmwood,2026-08-09,7150
Elmwood,2026-08-16,6888
Elmwood,2026-08-23,8128
Elmwood,2026-08-30,7800
Elmwood,2026-09-06,8024
Elmwood,2026-09-13,8060
Elmwood,2026-09-20,8042
Elmwood,2026-09-27,8422
Foundry,2026-04-05,7662
Foundry,2026-04-12,8869
Foundry,2026-04-19,8554
Foundry,2026-04-26,8818
Foundry,2026-05-03,8082
Foundry,2026-05-10,8418
Foundry,2026-05-17,8866
Foundry,2026-05-24,8807
Foundry,2026-05-31,9077
Foundry,2026-06-07,8505
Foundry,2026-06-14,8154
Foundry,2026-06-21,7750
Foundry,2026-06-28,7076
Foundry,2026-07-05,8236
Foundry,2026-07-12,7252
Foundry,2026-07-19,7517
Foundry,2026-07-26,6883
Foundry,2026-08-02,6268
Foundry,2026-08-09,6961
Foundry,2026-08-16,7686
Foundry,2026-08-23,6901
Foundry,2026-08-30,7579
Foundry,2026-09-06,7997
Foundry,2026-09-13,7803
Foundry,2026-09-20,8594
Foundry,2026-09-27,8675
Garden,2026-04-05,7284
Garden,2026-04-12,6932
Garden,2026-04-19,7231
Garden,2026-04-26,7197
Garden,2026-05-03,7757
Garden,2026-05-10,7898
Garden,2026-05-17,8085
Garden,2026-05-24,7868
Garden,2026-05-31,7648
Garden,2026-06-07,7439
Garden,2026-06-14,7570
Garden,2026-06-21,7612
Garden,2026-06-28,6838
Garden,2026-07-05,6774
Garden,2026-07-12,7252
Garden,2026-07-19,6868
Garden,2026-07-26,6304
Garden,2026-08-02,6884
Garden,2026-08-09,6640
Garden,2026-08-16,6392
Garden,2026-08-23,7592
Garden,2026-08-30,7236
Garden,2026-09-06,7526
Garden,2026-09-13,7578
Garden,2026-09-20,7527
Garden,2026-09-27,7832
Hillcrest,2026-04-05,6588
Hillcrest,2026-04-12,6124
Hillcrest,2026-04-19,6387
Hillcrest,2026-04-26,6338
Hillcrest,2026-05-03,6680
Hillcrest,2026-05-10,6899
Hillcrest,2026-05-17,6816
Hillcrest,2026-05-24,6679
Hillcrest,2026-05-31,6652
Hillcrest,2026-06-07,6673
Hillcrest,2026-06-14,6755
Hillcrest,2026-06-21,6940
Hillcrest,2026-06-28,6816
Hillcrest,2026-07-05,6418
Hillcrest,2026-07-12,6987
Hillcrest,2026-07-19,6722
Hillcrest,2026-07-26,6608
Hillcrest,2026-08-02,7100
Hillcrest,2026-08-09,6815
Hillcrest,2026-08-16,6510
Hillcrest,2026-08-23,7417
Hillcrest,2026-08-30,6890
Hillcrest,2026-09-06,7051
Hillcrest,2026-09-13,7260
Hillcrest,2026-09-20,6921
Hillcrest,2026-09-27,7100
Ironbridge,2026-04-05,6471
Ironbridge,2026-04-12,6407
Ironbridge,2026-04-19,6548
Ironbridge,2026-04-26,6702
Ironbridge,2026-05-03,6556
Ironbridge,2026-05-10,6732
Ironbridge,2026-05-17,6912
Ironbridge,2026-05-24,6768
Ironbridge,2026-05-31,6837
Ironbridge,2026-06-07,6781
Ironbridge,2026-06-14,6679
Ironbridge,2026-06-21,6677
Ironbridge,2026-06-28,6525
Ironbridge,2026-07-05,6700
Ironbridge,2026-07-12,6627
Ironbridge,2026-07-19,6606
Ironbridge,2026-07-26,6410
Ironbridge,2026-08-02,6477
Ironbridge,2026-08-09,6634
Ironbridge,2026-08-16,6672
Ironbridge,2026-08-23,6772
Ironbridge,2026-08-30,6811
Ironbridge,2026-09-06,7108
Ironbridge,2026-09-13,7031
Ironbridge,2026-09-20,7144
Ironbridge,2026-09-27,7060
Junction,2026-04-05,6164
Junction,2026-04-12,6654
Junction,2026-04-19,6603
Junction,2026-04-26,6703
Junction,2026-05-03,6472
Junction,2026-05-10,6639
Junction,2026-05-17,6763
Junction,2026-05-24,6843
Junction,2026-05-31,6943
Junction,2026-06-07,6690
Junction,2026-06-14,6665
Junction,2026-06-21,6528
Junction,2026-06-28,6091
Junction,2026-07-05,6595
Junction,2026-07-12,6317
Junction,2026-07-19,6398
Junction,2026-07-26,6091
Junction,2026-08-02,5866
Junction,2026-08-09,6363
Junction,2026-08-16,6587
Junction,2026-08-23,6311
Junction,2026-08-30,6564
Junction,2026-09-06,6943
Junction,2026-09-13,6798
Junction,2026-09-20,7233
Junction,2026-09-27,7234
Kingsway,2026-04-05,8408
Kingsway,2026-04-12,8648
Kingsway,2026-04-19,8628
Kingsway,2026-04-26,8772
Kingsway,2026-05-03,8926
Kingsway,2026-05-10,9213
Kingsway,2026-05-17,9465
Kingsway,2026-05-24,9246
Kingsway,2026-05-31,9267
Kingsway,2026-06-07,8951
Kingsway,2026-06-14,8893
Kingsway,2026-06-21,8675
Kingsway,2026-06-28,7941
Kingsway,2026-07-05,8319
Kingsway,2026-07-12,8235
Kingsway,2026-07-19,7993
Kingsway,2026-07-26,7371
Kingsway,2026-08-02,7570
Kingsway,2026-08-09,7708
Kingsway,2026-08-16,7829
Kingsway,2026-08-23,8481
Kingsway,2026-08-30,8430
Kingsway,2026-09-06,8743
Kingsway,2026-09-13,8652
Kingsway,2026-09-20,9048
Kingsway,2026-09-27,9307
Market Street,2026-04-05,8128
Market Street,2026-04-12,8367
Market Street,2026-04-19,8393
Market Street,2026-04-26,8416
Market Street,2026-05-03,8334
Market Street,2026-05-10,8589
Market Street,2026-05-17,8764
Market Street,2026-05-24,8717
Market Street,2026-05-31,8674
Market Street,2026-06-07,8388
Market Street,2026-06-14,8386
Market Street,2026-06-21,8371
Market Street,2026-06-28,7873
Market Street,2026-07-05,8139
Market Street,2026-07-12,8018
Market Street,2026-07-19,8034
Market Street,2026-07-26,7663
Market Street,2026-08-02,7635
Market Street,2026-08-09,7893
Market Street,2026-08-16,8007
Market Street,2026-08-23,8771
Market Street,2026-08-30,8879
Market Street,2026-09-06,9154
Market Street,2026-09-13,9060
Market Street,2026-09-20,9344
Market Street,2026-09-27,9350
Superstore,2026-04-05,29454
Superstore,2026-04-12,30535
Superstore,2026-04-19,30634
Superstore,2026-04-26,30721
Superstore,2026-05-03,30902
Superstore,2026-05-10,31437
Superstore,2026-05-17,32587
Superstore,2026-05-24,32018
Superstore,2026-05-31,31981
Superstore,2026-06-07,31235
Superstore,2026-06-14,30747
Superstore,2026-06-21,30204
Superstore,2026-06-28,28278
Superstore,2026-07-05,29854
Superstore,2026-07-12,29185
Superstore,2026-07-19,29061
Superstore,2026-07-26,27405
Superstore,2026-08-02,27357
Superstore,2026-08-09,28098
Superstore,2026-08-16,28518
Superstore,2026-08-23,32157
Superstore,2026-08-30,32666
Superstore,2026-09-06,33600
Superstore,2026-09-13,32977
Superstore,2026-09-20,34471
Superstore,2026-09-27,35108
