plot,type,volume,cost
pine0,pine,24,22.9
pine1,pine,16,22.0
pine2,pine,7,8.7
pine3,pine,9,31.8
pine4,pine,10,25.7
pine5,pine,17,8.0
pine6,pine,11,15.9
pine7,pine,22,17.9
pine8,pine,21,8.4
pine9,pine,13,19.6
pine10,pine,15,20.4
pine11,pine,15,27.9
pine12,pine,14,22.6
pine13,pine,38,15.3
pine14,pine,18,11.2
pine15,pine,19,26.9
pine16,pine,29,33.2
pine17,pine,15,24.7
pine18,pine,22,32.2
pine19,pine,25,27.9
pine20,pine,24,31.6
pine21,pine,14,26.9
pine22,pine,6,11.7
pine23,pine,10,30.0
pine24,pine,10,18.5
pine25,pine,18,33.5
pine26,pine,33,15.0
pine27,pine,18,33.5
pine28,pine,12,13.7
pine29,pine,19,14.6
pine30,pine,16,35.6
pine31,pine,26,25.4
pine32,pine,25,34.0
pine33,pine,30,30.9
pine34,pine,17,9.7
pine35,pine,24,8.6
pine36,pine,13,16.9
pine37,pine,11,17.6
pine38,pine,6,25.3
pine39,pine,11,17.1
pine40,pine,16,32.4
pine41,pine,19,9.7
pine42,pine,16,31.8
pine43,pine,11,35.5
pine44,pine,20,23.1
pine45,pine,6,36.4
pine46,pine,36,14.5
pine47,pine,16,30.1
pine48,pine,21,16.6
pine49,pine,13,36.6
pine50,pine,35,31.5
pine51,pine,28,22.3
pine52,pine,16,7.4
pine53,pine,14,27.7
pine54,pine,48,35.7
pine55,pine,16,13.5
pine56,pine,12,25.6
pine57,pine,41,21.2
pine58,pine,24,9.1
pine59,pine,25,30.4
pine60,pine,28,12.0
pine61,pine,31,31.0
pine62,pine,17,28.6
pine63,pine,12,11.1
pine64,pine,42,11.0
pine65,pine,33,26.6
pine66,pine,16,10.5
pine67,pine,5,26.4
pine68,pine,20,19.8
pine69,pine,37,13.0
pine70,pine,14,13.9
pine71,pine,22,19.3
pine72,pine,10,17.3
pine73,pine,19,34.1
pine74,pine,18,21.8
pine75,pine,21,7.1
pine76,pine,18,6.7
pine77,pine,31,21.0
pine78,pine,27,16.5
pine79,pine,20,30.5
pine80,pine,10,14.1
pine81,pine,14,22.0
pine82,pine,21,34.4
fir0,fir,23,54.0
fir1,fir,22,41.3
fir2,fir,45,28.2
fir3,fir,25,62.8
fir4,fir,13,39.1
fir5,fir,10,17.1
fir6,fir,29,66.2
fir7,fir,13,52.1
fir8,fir,13,70.4
fir9,fir,15,36.5
fir10,fir,23,62.4
fir11,fir,13,43.5
fir12,fir,19,31.7
fir13,fir,25,13.8
fir14,fir,18,43.3
fir15,fir,10,59.7
fir16,fir,17,59.2
fir17,fir,17,37.9
fir18,fir,51,28.2
fir19,fir,13,46.8
fir20,fir,31,16.2
fir21,fir,30,17.1
fir22,fir,43,33.0
fir23,fir,25,28.7
fir24,fir,12,27.0
fir25,fir,12,15.8
fir26,fir,15,30.9
fir27,fir,34,42.6
fir28,fir,14,13.9
fir29,fir,16,56.5
fir30,fir,25,41.1
fir31,fir,39,42.3
fir32,fir,40,43.0
fir33,fir,30,33.2
fir34,fir,40,50.7
fir35,fir,20,16.0
fir36,fir,12,56.9
fir37,fir,16,17.8
fir38,fir,41,52.7
fir39,fir,17,30.2
fir40,fir,22,39.3
fir41,fir,17,70.7
fir42,fir,25,70.3
fir43,fir,18,12.8
fir44,fir,20,42.7
fir45,fir,15,13.1
fir46,fir,17,36.6
fir47,fir,18,47.7
fir48,fir,24,52.0
fir49,fir,32,36.0
fir50,fir,18,21.7
fir51,fir,32,15.4
fir52,fir,40,50.2
fir53,fir,33,21.1
fir54,fir,24,62.5
fir55,fir,37,47.6
fir56,fir,47,54.1
fir57,fir,16,20.7
fir58,fir,19,62.6
fir59,fir,25,50.1
fir60,fir,30,13.0
oak0,oak,34,59.5
oak1,oak,14,31.8
oak2,oak,15,64.3
oak3,oak,22,81.1
oak4,oak,34,47.2
oak5,oak,44,56.6
oak6,oak,41,24.6
oak7,oak,24,35.3
oak8,oak,37,18.7
oak9,oak,24,61.8
oak10,oak,43,49.8
oak11,oak,32,22.7
oak12,oak,9,70.5
oak13,oak,24,79.0
oak14,oak,22,24.3
oak15,oak,35,23.6
oak16,oak,56,75.0
oak17,oak,45,75.8
oak18,oak,33,14.8
oak19,oak,34,35.2
oak20,oak,19,36.1
oak21,oak,49,22.8
oak22,oak,79,76.0
oak23,oak,25,41.4
oak24,oak,28,33.4
oak25,oak,58,78.4
oak26,oak,23,49.4
oak27,oak,21,79.8
oak28,oak,67,57.6
oak29,oak,74,52.0
oak30,oak,47,65.9
oak31,oak,41,17.9
oak32,oak,33,34.9
oak33,oak,48,32.3
oak34,oak,42,52.6
oak35,oak,29,25.6
oak36,oak,22,48.5
oak37,oak,22,82.5
oak38,oak,32,27.7
oak39,oak,16,20.8
oak40,oak,23,53.4
oak41,oak,67,42.7
oak42,oak,30,40.3
oak43,oak,27,33.5
oak44,oak,34,73.4
oak45,oak,22,31.5
oak46,oak,30,79.6
