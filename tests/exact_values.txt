upper -40.0 0.0
upper -8.0 -6.220960574271786e-16
upper -3.0 -0.0013508099647481938
upper -1.0 -0.17275377902344988
upper -0.1 -0.6165050101150263
upper 0.0 -0.6931471805599453
upper 1e-09 -0.6931471813578298
upper 0.5 -1.1759117615936185
upper 1.96 -3.6889636517296385
upper 3.0 -6.607726221510349
upper 5.45 -17.49702082914842
upper 9.99 -53.130353745606016
upper 10.0 -53.23128515051247
upper 10.01 -53.33231561088073
upper 38.6 -749.5528608462079
upper 1000.0 -500007.82669481216
upper 100000000.0 -5000000000000019.0
upper 1e+154 -5e+307
1 0.0 0.0
1 1e-12 -7.978848791127878e-07
1 0.5 -0.7350111298370844
1 1.25 -1.3335027760553093
1 6.0 -4.24708474678559
1 70.0 -37.36384718520405
1 99.9 -52.48764726294127
1 100.0 -52.53813796995252
1 999.0 -503.1801672502451
1 1500.0 -753.8830671053825
1 1000000000.0 -500000010.5874243
1 1e+308 -5e+307
2 0.0 0.0
2 1e-12 -5e-13
2 0.5 -0.25
2 2.25 -1.125
2 7.0 -3.5
2 70.0 -35.0
2 99.9 -49.95
2 100.0 -50.0
2 999.0 -499.5
2 1500.0 -750.0
2 1000000000.0 -500000000.0
2 1e+308 -5e+307
3 0.0 0.0
3 1e-12 -2.65961520267542e-19
3 0.5 -0.08458732285189934
3 3.25 -1.0365884773763547
3 8.0 -3.0788594433603937
3 70.0 -33.08755226057129
3 99.9 -47.86384264030504
3 100.0 -47.91335211199012
3 999.0 -496.2714144609973
3 1500.0 -746.5685151578195
3 1000000000.0 -499999989.86415845
3 1e+308 -5e+307
4 0.0 0.0
4 1e-12 -1.2499999999995832e-25
4 0.5 -0.026856448685790246
4 4.25 -0.9855657168116352
4 9.0 -2.7952519077615747
4 70.0 -31.41648106154389
4 99.9 -46.019155240331266
4 100.0 -46.068174367275674
4 999.0 -493.2843924012447
4 1500.0 -743.3785943482359
4 1000000000.0 -499999979.96988136
4 1e+308 -5e+307
9 0.0 0.0
9 1e-12 -8.443075978238104e-58
9 0.5 -3.0434204276776057e-05
9 9.25 -0.8806231461684744
9 14.0 -2.1010719776054376
9 70.0 -24.90795530712667
9 99.9 -38.64406259881201
9 100.0 -38.69063293887908
9 999.0 -480.19909247536526
9 1500.0 -729.278809022283
9 1000000000.0 -499999932.34832126
9 1e+308 -5e+307
16 0.0 0.0
16 1e-12 0.0
16 0.5 -3.0312747233440214e-10
16 16.25 -0.830909284961271
16 21.0 -1.7231074349347635
16 70.0 -18.422779500040516
16 99.9 -30.950616926953693
16 100.0 -30.993768270690783
16 999.0 -464.5158237777151
16 1500.0 -712.1752843991811
16 1000000000.0 -499999868.31433076
16 1e+308 -5e+307
31 0.0 0.0
31 1e-12 0.0
31 0.5 -7.095026309872735e-23
31 31.25 -0.7903926957641658
31 36.0 -1.4028558365015067
31 70.0 -9.479043137436872
31 99.9 -19.444861894691428
31 100.0 -19.48073496831422
31 999.0 -435.9102069927907
31 1500.0 -680.5263570597543
31 1000000000.0 -499999736.1001939
31 1e+308 -5e+307
32 0.0 0.0
32 1e-12 0.0
32 0.5 -8.795806701819746e-24
32 32.25 -0.7887930501609886
32 37.0 -1.3901911778059317
32 70.0 -9.04138378432303
32 99.9 -18.83816396991505
32 100.0 -18.873554788079772
32 999.0 -434.1647308739573
32 1500.0 -678.5779982676205
32 1000000000.0 -499999727.4474915
32 1e+308 -5e+307
