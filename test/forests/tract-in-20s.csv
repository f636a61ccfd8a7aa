plot,type,volume,cost
pine0,pine,243,22.9
pine1,pine,164,22.0
pine2,pine,67,8.7
pine3,pine,91,31.8
pine4,pine,103,25.7
pine5,pine,171,8.0
pine6,pine,109,15.9
pine7,pine,220,17.9
pine8,pine,210,8.4
pine9,pine,126,19.6
pine10,pine,152,20.4
pine11,pine,149,27.9
pine12,pine,135,22.6
pine13,pine,377,15.3
pine14,pine,177,11.2
pine15,pine,194,26.9
pine16,pine,292,33.2
pine17,pine,152,24.7
pine18,pine,220,32.2
pine19,pine,247,27.9
pine20,pine,241,31.6
pine21,pine,145,26.9
pine22,pine,56,11.7
pine23,pine,101,30.0
pine24,pine,104,18.5
pine25,pine,184,33.5
pine26,pine,326,15.0
pine27,pine,176,33.5
pine28,pine,118,13.7
pine29,pine,193,14.6
pine30,pine,165,35.6
pine31,pine,258,25.4
pine32,pine,252,34.0
pine33,pine,301,30.9
pine34,pine,170,9.7
pine35,pine,237,8.6
pine36,pine,126,16.9
pine37,pine,111,17.6
pine38,pine,59,25.3
pine39,pine,110,17.1
pine40,pine,164,32.4
pine41,pine,193,9.7
pine42,pine,159,31.8
pine43,pine,114,35.5
pine44,pine,205,23.1
pine45,pine,60,36.4
pine46,pine,364,14.5
pine47,pine,164,30.1
pine48,pine,206,16.6
pine49,pine,130,36.6
pine50,pine,354,31.5
pine51,pine,279,22.3
pine52,pine,162,7.4
pine53,pine,144,27.7
pine54,pine,485,35.7
pine55,pine,164,13.5
pine56,pine,123,25.6
pine57,pine,411,21.2
pine58,pine,243,9.1
pine59,pine,246,30.4
pine60,pine,284,12.0
pine61,pine,306,31.0
pine62,pine,173,28.6
pine63,pine,116,11.1
pine64,pine,418,11.0
pine65,pine,332,26.6
pine66,pine,160,10.5
pine67,pine,48,26.4
pine68,pine,204,19.8
pine69,pine,373,13.0
pine70,pine,137,13.9
pine71,pine,221,19.3
pine72,pine,105,17.3
pine73,pine,186,34.1
pine74,pine,177,21.8
pine75,pine,206,7.1
pine76,pine,182,6.7
pine77,pine,312,21.0
pine78,pine,272,16.5
pine79,pine,202,30.5
pine80,pine,97,14.1
pine81,pine,143,22.0
pine82,pine,214,34.4
fir0,fir,235,54.0
fir1,fir,219,41.3
fir2,fir,448,28.2
fir3,fir,252,62.8
fir4,fir,126,39.1
fir5,fir,100,17.1
fir6,fir,295,66.2
fir7,fir,132,52.1
fir8,fir,128,70.4
fir9,fir,153,36.5
fir10,fir,229,62.4
fir11,fir,135,43.5
fir12,fir,187,31.7
fir13,fir,250,13.8
fir14,fir,184,43.3
fir15,fir,95,59.7
fir16,fir,166,59.2
fir17,fir,167,37.9
fir18,fir,507,28.2
fir19,fir,130,46.8
fir20,fir,309,16.2
fir21,fir,303,17.1
fir22,fir,430,33.0
fir23,fir,250,28.7
fir24,fir,123,27.0
fir25,fir,116,15.8
fir26,fir,147,30.9
fir27,fir,342,42.6
fir28,fir,140,13.9
fir29,fir,162,56.5
fir30,fir,249,41.1
fir31,fir,385,42.3
fir32,fir,400,43.0
fir33,fir,303,33.2
fir34,fir,397,50.7
fir35,fir,205,16.0
fir36,fir,124,56.9
fir37,fir,163,17.8
fir38,fir,406,52.7
fir39,fir,171,30.2
fir40,fir,221,39.3
fir41,fir,165,70.7
fir42,fir,248,70.3
fir43,fir,178,12.8
fir44,fir,198,42.7
fir45,fir,147,13.1
fir46,fir,166,36.6
fir47,fir,177,47.7
fir48,fir,242,52.0
fir49,fir,317,36.0
fir50,fir,183,21.7
fir51,fir,321,15.4
fir52,fir,400,50.2
fir53,fir,327,21.1
fir54,fir,240,62.5
fir55,fir,373,47.6
fir56,fir,472,54.1
fir57,fir,156,20.7
fir58,fir,193,62.6
fir59,fir,252,50.1
fir60,fir,300,13.0
oak0,oak,341,59.5
oak1,oak,140,31.8
oak2,oak,146,64.3
oak3,oak,216,81.1
oak4,oak,337,47.2
oak5,oak,439,56.6
oak6,oak,413,24.6
oak7,oak,237,35.3
oak8,oak,372,18.7
oak9,oak,243,61.8
oak10,oak,433,49.8
oak11,oak,324,22.7
oak12,oak,89,70.5
oak13,oak,243,79.0
oak14,oak,218,24.3
oak15,oak,350,23.6
oak16,oak,563,75.0
oak17,oak,452,75.8
oak18,oak,333,14.8
oak19,oak,336,35.2
oak20,oak,186,36.1
oak21,oak,490,22.8
oak22,oak,789,76.0
oak23,oak,252,41.4
oak24,oak,280,33.4
oak25,oak,582,78.4
oak26,oak,235,49.4
oak27,oak,209,79.8
oak28,oak,668,57.6
oak29,oak,744,52.0
oak30,oak,475,65.9
oak31,oak,414,17.9
oak32,oak,327,34.9
oak33,oak,480,32.3
oak34,oak,421,52.6
oak35,oak,294,25.6
oak36,oak,217,48.5
oak37,oak,223,82.5
oak38,oak,317,27.7
oak39,oak,157,20.8
oak40,oak,231,53.4
oak41,oak,675,42.7
oak42,oak,302,40.3
oak43,oak,271,33.5
oak44,oak,341,73.4
oak45,oak,221,31.5
oak46,oak,296,79.6
