plot,type,volume,cost
pine0,pine,4853,22.9
pine1,pine,3282,22.0
pine2,pine,1337,8.7
pine3,pine,1829,31.8
pine4,pine,2054,25.7
pine5,pine,3429,8.0
pine6,pine,2178,15.9
pine7,pine,4401,17.9
pine8,pine,4203,8.4
pine9,pine,2515,19.6
pine10,pine,3039,20.4
pine11,pine,2972,27.9
pine12,pine,2705,22.6
pine13,pine,7546,15.3
pine14,pine,3532,11.2
pine15,pine,3885,26.9
pine16,pine,5839,33.2
pine17,pine,3038,24.7
pine18,pine,4390,32.2
pine19,pine,4949,27.9
pine20,pine,4826,31.6
pine21,pine,2900,26.9
pine22,pine,1123,11.7
pine23,pine,2011,30.0
pine24,pine,2088,18.5
pine25,pine,3684,33.5
pine26,pine,6526,15.0
pine27,pine,3518,33.5
pine28,pine,2358,13.7
pine29,pine,3865,14.6
pine30,pine,3298,35.6
pine31,pine,5152,25.4
pine32,pine,5040,34.0
pine33,pine,6012,30.9
pine34,pine,3408,9.7
pine35,pine,4737,8.6
pine36,pine,2529,16.9
pine37,pine,2219,17.6
pine38,pine,1171,25.3
pine39,pine,2203,17.1
pine40,pine,3274,32.4
pine41,pine,3859,9.7
pine42,pine,3173,31.8
pine43,pine,2277,35.5
pine44,pine,4095,23.1
pine45,pine,1194,36.4
pine46,pine,7289,14.5
pine47,pine,3286,30.1
pine48,pine,4118,16.6
pine49,pine,2601,36.6
pine50,pine,7079,31.5
pine51,pine,5587,22.3
pine52,pine,3234,7.4
pine53,pine,2875,27.7
pine54,pine,9698,35.7
pine55,pine,3277,13.5
pine56,pine,2467,25.6
pine57,pine,8211,21.2
pine58,pine,4868,9.1
pine59,pine,4923,30.4
pine60,pine,5688,12.0
pine61,pine,6122,31.0
pine62,pine,3451,28.6
pine63,pine,2324,11.1
pine64,pine,8354,11.0
pine65,pine,6635,26.6
pine66,pine,3210,10.5
pine67,pine,960,26.4
pine68,pine,4085,19.8
pine69,pine,7469,13.0
pine70,pine,2743,13.9
pine71,pine,4430,19.3
pine72,pine,2099,17.3
pine73,pine,3729,34.1
pine74,pine,3544,21.8
pine75,pine,4114,7.1
pine76,pine,3639,6.7
pine77,pine,6248,21.0
pine78,pine,5449,16.5
pine79,pine,4041,30.5
pine80,pine,1938,14.1
pine81,pine,2863,22.0
pine82,pine,4283,34.4
fir0,fir,4694,54.0
fir1,fir,4372,41.3
fir2,fir,8955,28.2
fir3,fir,5046,62.8
fir4,fir,2524,39.1
fir5,fir,1993,17.1
fir6,fir,5895,66.2
fir7,fir,2644,52.1
fir8,fir,2565,70.4
fir9,fir,3053,36.5
fir10,fir,4581,62.4
fir11,fir,2691,43.5
fir12,fir,3730,31.7
fir13,fir,5009,13.8
fir14,fir,3688,43.3
fir15,fir,1908,59.7
fir16,fir,3320,59.2
fir17,fir,3347,37.9
fir18,fir,10134,28.2
fir19,fir,2609,46.8
fir20,fir,6184,16.2
fir21,fir,6067,17.1
fir22,fir,8600,33.0
fir23,fir,5002,28.7
fir24,fir,2467,27.0
fir25,fir,2317,15.8
fir26,fir,2946,30.9
fir27,fir,6836,42.6
fir28,fir,2797,13.9
fir29,fir,3233,56.5
fir30,fir,4989,41.1
fir31,fir,7705,42.3
fir32,fir,7992,43.0
fir33,fir,6062,33.2
fir34,fir,7948,50.7
fir35,fir,4097,16.0
fir36,fir,2471,56.9
fir37,fir,3263,17.8
fir38,fir,8124,52.7
fir39,fir,3412,30.2
fir40,fir,4414,39.3
fir41,fir,3306,70.7
fir42,fir,4962,70.3
fir43,fir,3566,12.8
fir44,fir,3967,42.7
fir45,fir,2941,13.1
fir46,fir,3312,36.6
fir47,fir,3537,47.7
fir48,fir,4845,52.0
fir49,fir,6342,36.0
fir50,fir,3658,21.7
fir51,fir,6428,15.4
fir52,fir,8005,50.2
fir53,fir,6534,21.1
fir54,fir,4810,62.5
fir55,fir,7470,47.6
fir56,fir,9446,54.1
fir57,fir,3114,20.7
fir58,fir,3850,62.6
fir59,fir,5039,50.1
fir60,fir,5997,13.0
oak0,oak,6813,59.5
oak1,oak,2806,31.8
oak2,oak,2929,64.3
oak3,oak,4321,81.1
oak4,oak,6732,47.2
oak5,oak,8774,56.6
oak6,oak,8254,24.6
oak7,oak,4738,35.3
oak8,oak,7432,18.7
oak9,oak,4861,61.8
oak10,oak,8668,49.8
oak11,oak,6473,22.7
oak12,oak,1772,70.5
oak13,oak,4860,79.0
oak14,oak,4370,24.3
oak15,oak,7008,23.6
oak16,oak,11255,75.0
oak17,oak,9049,75.8
oak18,oak,6662,14.8
oak19,oak,6711,35.2
oak20,oak,3713,36.1
oak21,oak,9800,22.8
oak22,oak,15786,76.0
oak23,oak,5034,41.4
oak24,oak,5608,33.4
oak25,oak,11642,78.4
oak26,oak,4700,49.4
oak27,oak,4184,79.8
oak28,oak,13366,57.6
oak29,oak,14884,52.0
oak30,oak,9492,65.9
oak31,oak,8275,17.9
oak32,oak,6539,34.9
oak33,oak,9601,32.3
oak34,oak,8415,52.6
oak35,oak,5882,25.6
oak36,oak,4345,48.5
oak37,oak,4451,82.5
oak38,oak,6347,27.7
oak39,oak,3147,20.8
oak40,oak,4614,53.4
oak41,oak,13498,42.7
oak42,oak,6043,40.3
oak43,oak,5426,33.5
oak44,oak,6817,73.4
oak45,oak,4415,31.5
oak46,oak,5926,79.6
