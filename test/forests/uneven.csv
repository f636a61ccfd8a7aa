plot,type,volume,cost
pine0,pine,168,1
pine1,pine,391,1
pine2,pine,132,1
pine3,pine,230,1
pine4,pine,160,1
pine5,pine,353,1
pine6,pine,330,1
pine7,pine,341,1
pine8,pine,294,1
pine9,pine,207,1
pine10,pine,148,1
pine11,pine,349,1
pine12,pine,114,1
pine13,pine,299,1
pine14,pine,321,1
pine15,pine,101,1
pine16,pine,328,1
pine17,pine,236,1
pine18,pine,217,1
pine19,pine,152,1
pine20,pine,262,1
pine21,pine,115,1
pine22,pine,111,1
pine23,pine,113,1
pine24,pine,377,1
pine25,pine,104,1
pine26,pine,295,1
pine27,pine,210,1
pine28,pine,316,1
pine29,pine,114,1
pine30,pine,370,1
pine31,pine,213,1
pine32,pine,324,1
pine33,pine,353,1
pine34,pine,383,1
pine35,pine,219,1
pine36,pine,276,1
pine37,pine,218,1
pine38,pine,212,1
pine39,pine,335,1
pine40,pine,248,1
pine41,pine,111,1
pine42,pine,313,1
pine43,pine,384,1
pine44,pine,151,1
pine45,pine,195,1
pine46,pine,251,1
pine47,pine,161,1
pine48,pine,270,1
pine49,pine,356,1
pine50,pine,316,1
pine51,pine,359,1
pine52,pine,197,1
pine53,pine,255,1
pine54,pine,245,1
pine55,pine,400,1
pine56,pine,355,1
pine57,pine,358,1
pine58,pine,301,1
pine59,pine,117,1
pine60,pine,345,1
pine61,pine,224,1
pine62,pine,306,1
pine63,pine,312,1
pine64,pine,188,1
pine65,pine,287,1
pine66,pine,380,1
pine67,pine,291,1
pine68,pine,144,1
pine69,pine,324,1
pine70,pine,360,1
pine71,pine,155,1
pine72,pine,183,1
pine73,pine,366,1
pine74,pine,301,1
pine75,pine,289,1
pine76,pine,350,1
pine77,pine,115,1
pine78,pine,340,1
pine79,pine,122,1
pine80,pine,257,1
pine81,pine,396,1
pine82,pine,301,1
pine83,pine,187,1
pine84,pine,186,1
pine85,pine,357,1
pine86,pine,216,1
pine87,pine,106,1
pine88,pine,202,1
pine89,pine,376,1
pine90,pine,380,1
pine91,pine,218,1
pine92,pine,307,1
pine93,pine,363,1
pine94,pine,276,1
pine95,pine,395,1
pine96,pine,280,1
pine97,pine,335,1
pine98,pine,237,1
pine99,pine,380,1
pine100,pine,102,1
fir0,fir,296,1
fir1,fir,362,1
fir2,fir,166,1
fir3,fir,365,1
fir4,fir,387,1
fir5,fir,205,1
fir6,fir,318,1
fir7,fir,128,1
fir8,fir,346,1
fir9,fir,286,1
fir10,fir,391,1
fir11,fir,383,1
fir12,fir,202,1
fir13,fir,358,1
fir14,fir,311,1
fir15,fir,348,1
fir16,fir,282,1
fir17,fir,312,1
fir18,fir,277,1
fir19,fir,100,1
fir20,fir,375,1
fir21,fir,376,1
fir22,fir,269,1
fir23,fir,334,1
fir24,fir,114,1
fir25,fir,217,1
fir26,fir,190,1
fir27,fir,381,1
fir28,fir,399,1
fir29,fir,192,1
fir30,fir,146,1
fir31,fir,382,1
fir32,fir,230,1
fir33,fir,116,1
fir34,fir,136,1
fir35,fir,142,1
fir36,fir,108,1
fir37,fir,331,1
fir38,fir,107,1
fir39,fir,243,1
fir40,fir,227,1
fir41,fir,237,1
fir42,fir,156,1
fir43,fir,194,1
fir44,fir,276,1
fir45,fir,248,1
fir46,fir,135,1
fir47,fir,185,1
fir48,fir,181,1
fir49,fir,230,1
fir50,fir,370,1
fir51,fir,186,1
fir52,fir,239,1
fir53,fir,250,1
fir54,fir,332,1
fir55,fir,264,1
fir56,fir,354,1
fir57,fir,342,1
fir58,fir,158,1
fir59,fir,112,1
fir60,fir,259,1
fir61,fir,297,1
fir62,fir,275,1
fir63,fir,315,1
fir64,fir,196,1
fir65,fir,232,1
fir66,fir,155,1
fir67,fir,229,1
fir68,fir,361,1
fir69,fir,207,1
fir70,fir,321,1
fir71,fir,110,1
fir72,fir,215,1
fir73,fir,109,1
fir74,fir,303,1
fir75,fir,174,1
fir76,fir,118,1
fir77,fir,182,1
fir78,fir,328,1
fir79,fir,359,1
fir80,fir,318,1
fir81,fir,378,1
fir82,fir,212,1
fir83,fir,364,1
fir84,fir,330,1
fir85,fir,214,1
fir86,fir,368,1
fir87,fir,115,1
fir88,fir,302,1
fir89,fir,394,1
fir90,fir,264,1
fir91,fir,318,1
fir92,fir,130,1
fir93,fir,252,1
fir94,fir,164,1
fir95,fir,208,1
fir96,fir,124,1
fir97,fir,256,1
fir98,fir,136,1
fir99,fir,139,1
fir100,fir,258,1
fir101,fir,252,1
fir102,fir,181,1
fir103,fir,313,1
fir104,fir,389,1
fir105,fir,229,1
fir106,fir,166,1
fir107,fir,104,1
fir108,fir,387,1
fir109,fir,119,1
fir110,fir,211,1
fir111,fir,391,1
fir112,fir,335,1
fir113,fir,187,1
fir114,fir,360,1
fir115,fir,119,1
fir116,fir,293,1
fir117,fir,202,1
fir118,fir,277,1
fir119,fir,150,1
fir120,fir,205,1
fir121,fir,393,1
fir122,fir,321,1
fir123,fir,199,1
fir124,fir,352,1
fir125,fir,153,1
fir126,fir,299,1
fir127,fir,251,1
fir128,fir,358,1
fir129,fir,355,1
fir130,fir,108,1
fir131,fir,266,1
fir132,fir,305,1
fir133,fir,244,1
fir134,fir,109,1
fir135,fir,180,1
fir136,fir,202,1
fir137,fir,267,1
fir138,fir,388,1
fir139,fir,169,1
fir140,fir,273,1
fir141,fir,319,1
fir142,fir,209,1
fir143,fir,236,1
fir144,fir,149,1
fir145,fir,294,1
fir146,fir,380,1
fir147,fir,276,1
fir148,fir,373,1
fir149,fir,348,1
fir150,fir,372,1
fir151,fir,220,1
fir152,fir,133,1
fir153,fir,120,1
fir154,fir,143,1
fir155,fir,168,1
fir156,fir,186,1
fir157,fir,185,1
fir158,fir,375,1
fir159,fir,209,1
fir160,fir,237,1
fir161,fir,270,1
fir162,fir,359,1
fir163,fir,230,1
fir164,fir,288,1
fir165,fir,273,1
fir166,fir,274,1
fir167,fir,158,1
fir168,fir,249,1
fir169,fir,220,1
fir170,fir,350,1
fir171,fir,169,1
fir172,fir,396,1
fir173,fir,382,1
fir174,fir,153,1
fir175,fir,264,1
fir176,fir,120,1
fir177,fir,308,1
fir178,fir,137,1
fir179,fir,294,1
fir180,fir,175,1
fir181,fir,164,1
fir182,fir,274,1
fir183,fir,158,1
fir184,fir,400,1
fir185,fir,293,1
fir186,fir,139,1
fir187,fir,392,1
fir188,fir,381,1
fir189,fir,214,1
fir190,fir,389,1
fir191,fir,141,1
fir192,fir,236,1
fir193,fir,286,1
fir194,fir,251,1
fir195,fir,388,1
fir196,fir,373,1
fir197,fir,158,1
fir198,fir,334,1
fir199,fir,241,1
fir200,fir,155,1
fir201,fir,123,1
fir202,fir,251,1
oak0,oak,106,1
oak1,oak,107,1
oak2,oak,146,1
oak3,oak,311,1
oak4,oak,158,1
oak5,oak,120,1
oak6,oak,196,1
oak7,oak,222,1
oak8,oak,400,1
oak9,oak,315,1
oak10,oak,182,1
oak11,oak,159,1
oak12,oak,330,1
oak13,oak,185,1
oak14,oak,223,1
oak15,oak,181,1
oak16,oak,152,1
oak17,oak,322,1
oak18,oak,293,1
oak19,oak,377,1
oak20,oak,250,1
oak21,oak,381,1
oak22,oak,229,1
oak23,oak,344,1
oak24,oak,261,1
oak25,oak,151,1
oak26,oak,206,1
oak27,oak,262,1
oak28,oak,120,1
oak29,oak,113,1
oak30,oak,105,1
oak31,oak,251,1
oak32,oak,263,1
oak33,oak,330,1
oak34,oak,300,1
oak35,oak,260,1
oak36,oak,304,1
oak37,oak,132,1
oak38,oak,132,1
oak39,oak,262,1
oak40,oak,333,1
oak41,oak,157,1
oak42,oak,228,1
oak43,oak,210,1
oak44,oak,377,1
oak45,oak,340,1
oak46,oak,282,1
oak47,oak,232,1
oak48,oak,193,1
oak49,oak,377,1
oak50,oak,206,1
oak51,oak,257,1
oak52,oak,201,1
oak53,oak,226,1
oak54,oak,284,1
oak55,oak,141,1
oak56,oak,243,1
oak57,oak,145,1
oak58,oak,329,1
oak59,oak,146,1
oak60,oak,394,1
oak61,oak,273,1
oak62,oak,216,1
oak63,oak,299,1
oak64,oak,257,1
oak65,oak,121,1
oak66,oak,267,1
oak67,oak,195,1
oak68,oak,262,1
oak69,oak,396,1
oak70,oak,255,1
oak71,oak,225,1
oak72,oak,271,1
oak73,oak,151,1
oak74,oak,378,1
oak75,oak,396,1
oak76,oak,147,1
oak77,oak,225,1
oak78,oak,212,1
oak79,oak,110,1
oak80,oak,224,1
oak81,oak,305,1
oak82,oak,137,1
oak83,oak,237,1
oak84,oak,382,1
oak85,oak,136,1
oak86,oak,138,1
oak87,oak,111,1
oak88,oak,105,1
oak89,oak,248,1
oak90,oak,283,1
oak91,oak,352,1
oak92,oak,340,1
oak93,oak,178,1
oak94,oak,151,1
oak95,oak,356,1
oak96,oak,267,1
oak97,oak,139,1
oak98,oak,360,1
oak99,oak,188,1
oak100,oak,191,1
oak101,oak,176,1
oak102,oak,172,1
oak103,oak,263,1
oak104,oak,256,1
oak105,oak,154,1
oak106,oak,363,1
oak107,oak,250,1
oak108,oak,164,1
oak109,oak,205,1
oak110,oak,172,1
oak111,oak,379,1
oak112,oak,116,1
oak113,oak,261,1
oak114,oak,383,1
oak115,oak,205,1
oak116,oak,191,1
oak117,oak,253,1
oak118,oak,321,1
oak119,oak,375,1
oak120,oak,180,1
oak121,oak,124,1
oak122,oak,226,1
oak123,oak,229,1
oak124,oak,132,1
oak125,oak,328,1
oak126,oak,320,1
oak127,oak,381,1
oak128,oak,228,1
oak129,oak,377,1
oak130,oak,324,1
oak131,oak,375,1
oak132,oak,332,1
oak133,oak,105,1
oak134,oak,302,1
oak135,oak,273,1
oak136,oak,187,1
oak137,oak,232,1
oak138,oak,348,1
oak139,oak,112,1
oak140,oak,313,1
oak141,oak,392,1
oak142,oak,109,1
oak143,oak,131,1
oak144,oak,281,1
oak145,oak,396,1
oak146,oak,170,1
oak147,oak,164,1
oak148,oak,170,1
oak149,oak,232,1
oak150,oak,241,1
oak151,oak,303,1
oak152,oak,388,1
oak153,oak,305,1
oak154,oak,188,1
oak155,oak,145,1
oak156,oak,219,1
oak157,oak,348,1
oak158,oak,103,1
oak159,oak,190,1
oak160,oak,370,1
oak161,oak,262,1
oak162,oak,356,1
oak163,oak,324,1
oak164,oak,215,1
oak165,oak,222,1
oak166,oak,260,1
oak167,oak,353,1
oak168,oak,345,1
oak169,oak,215,1
oak170,oak,311,1
oak171,oak,272,1
oak172,oak,386,1
oak173,oak,240,1
oak174,oak,212,1
oak175,oak,124,1
oak176,oak,136,1
oak177,oak,361,1
oak178,oak,288,1
oak179,oak,181,1
oak180,oak,361,1
oak181,oak,204,1
oak182,oak,259,1
oak183,oak,252,1
oak184,oak,253,1
oak185,oak,382,1
oak186,oak,290,1
oak187,oak,184,1
oak188,oak,337,1
oak189,oak,143,1
oak190,oak,163,1
oak191,oak,363,1
oak192,oak,392,1
oak193,oak,293,1
oak194,oak,190,1
oak195,oak,179,1
oak196,oak,228,1
oak197,oak,318,1
oak198,oak,211,1
oak199,oak,391,1
oak200,oak,126,1
oak201,oak,353,1
oak202,oak,301,1
oak203,oak,278,1
oak204,oak,296,1
oak205,oak,363,1
oak206,oak,184,1
oak207,oak,378,1
oak208,oak,120,1
oak209,oak,368,1
oak210,oak,146,1
oak211,oak,230,1
oak212,oak,151,1
oak213,oak,236,1
oak214,oak,142,1
oak215,oak,171,1
oak216,oak,141,1
oak217,oak,327,1
oak218,oak,223,1
oak219,oak,295,1
oak220,oak,321,1
oak221,oak,303,1
oak222,oak,184,1
oak223,oak,266,1
oak224,oak,324,1
oak225,oak,164,1
oak226,oak,349,1
oak227,oak,208,1
oak228,oak,161,1
oak229,oak,320,1
oak230,oak,373,1
oak231,oak,309,1
oak232,oak,160,1
oak233,oak,251,1
oak234,oak,242,1
oak235,oak,227,1
oak236,oak,293,1
oak237,oak,386,1
oak238,oak,102,1
oak239,oak,197,1
oak240,oak,370,1
oak241,oak,324,1
oak242,oak,396,1
oak243,oak,110,1
oak244,oak,115,1
oak245,oak,224,1
oak246,oak,233,1
oak247,oak,205,1
oak248,oak,188,1
oak249,oak,245,1
oak250,oak,175,1
oak251,oak,377,1
oak252,oak,202,1
oak253,oak,239,1
oak254,oak,259,1
oak255,oak,399,1
oak256,oak,228,1
oak257,oak,328,1
oak258,oak,186,1
oak259,oak,379,1
oak260,oak,282,1
oak261,oak,351,1
oak262,oak,315,1
oak263,oak,162,1
oak264,oak,206,1
oak265,oak,392,1
oak266,oak,296,1
oak267,oak,204,1
oak268,oak,245,1
oak269,oak,155,1
oak270,oak,112,1
oak271,oak,160,1
oak272,oak,391,1
oak273,oak,106,1
oak274,oak,379,1
oak275,oak,251,1
oak276,oak,169,1
oak277,oak,138,1
oak278,oak,356,1
oak279,oak,291,1
oak280,oak,393,1
oak281,oak,259,1
oak282,oak,323,1
oak283,oak,357,1
oak284,oak,282,1
oak285,oak,370,1
oak286,oak,265,1
oak287,oak,100,1
oak288,oak,163,1
oak289,oak,326,1
oak290,oak,330,1
oak291,oak,279,1
oak292,oak,256,1
oak293,oak,376,1
oak294,oak,304,1
oak295,oak,273,1
oak296,oak,392,1
oak297,oak,352,1
birch0,birch,157,1
birch1,birch,293,1
birch2,birch,295,1
birch3,birch,204,1
birch4,birch,385,1
birch5,birch,101,1
birch6,birch,242,1
birch7,birch,361,1
birch8,birch,201,1
birch9,birch,336,1
birch10,birch,364,1
birch11,birch,309,1
birch12,birch,256,1
birch13,birch,187,1
birch14,birch,330,1
birch15,birch,371,1
birch16,birch,201,1
birch17,birch,284,1
birch18,birch,369,1
birch19,birch,101,1
birch20,birch,299,1
birch21,birch,396,1
birch22,birch,318,1
birch23,birch,307,1
birch24,birch,272,1
birch25,birch,399,1
birch26,birch,134,1
birch27,birch,352,1
birch28,birch,226,1
birch29,birch,248,1
birch30,birch,110,1
birch31,birch,308,1
birch32,birch,179,1
birch33,birch,303,1
birch34,birch,238,1
birch35,birch,191,1
birch36,birch,137,1
birch37,birch,105,1
birch38,birch,278,1
birch39,birch,235,1
birch40,birch,310,1
birch41,birch,378,1
birch42,birch,255,1
birch43,birch,177,1
birch44,birch,336,1
birch45,birch,232,1
birch46,birch,348,1
birch47,birch,186,1
birch48,birch,339,1
birch49,birch,361,1
birch50,birch,123,1
birch51,birch,238,1
birch52,birch,361,1
birch53,birch,150,1
birch54,birch,316,1
birch55,birch,135,1
birch56,birch,281,1
birch57,birch,134,1
birch58,birch,326,1
birch59,birch,110,1
birch60,birch,184,1
birch61,birch,359,1
birch62,birch,182,1
birch63,birch,147,1
birch64,birch,305,1
birch65,birch,241,1
birch66,birch,255,1
birch67,birch,206,1
birch68,birch,370,1
birch69,birch,206,1
birch70,birch,221,1
birch71,birch,270,1
birch72,birch,237,1
birch73,birch,135,1
birch74,birch,138,1
birch75,birch,367,1
birch76,birch,288,1
birch77,birch,339,1
birch78,birch,361,1
birch79,birch,385,1
birch80,birch,125,1
birch81,birch,186,1
birch82,birch,252,1
birch83,birch,384,1
birch84,birch,238,1
birch85,birch,282,1
birch86,birch,218,1
birch87,birch,300,1
birch88,birch,387,1
birch89,birch,304,1
birch90,birch,188,1
birch91,birch,347,1
birch92,birch,232,1
birch93,birch,268,1
birch94,birch,213,1
birch95,birch,232,1
birch96,birch,225,1
birch97,birch,115,1
birch98,birch,306,1
birch99,birch,262,1
birch100,birch,321,1
birch101,birch,227,1
birch102,birch,237,1
birch103,birch,197,1
birch104,birch,137,1
birch105,birch,184,1
birch106,birch,396,1
birch107,birch,327,1
birch108,birch,397,1
birch109,birch,175,1
birch110,birch,234,1
birch111,birch,335,1
birch112,birch,369,1
birch113,birch,183,1
birch114,birch,170,1
birch115,birch,170,1
birch116,birch,325,1
birch117,birch,284,1
birch118,birch,258,1
birch119,birch,305,1
birch120,birch,223,1
birch121,birch,159,1
birch122,birch,205,1
birch123,birch,256,1
birch124,birch,134,1
birch125,birch,154,1
birch126,birch,216,1
birch127,birch,303,1
birch128,birch,264,1
birch129,birch,352,1
birch130,birch,151,1
birch131,birch,195,1
birch132,birch,123,1
birch133,birch,128,1
birch134,birch,111,1
birch135,birch,210,1
birch136,birch,117,1
birch137,birch,353,1
birch138,birch,370,1
birch139,birch,326,1
birch140,birch,275,1
birch141,birch,240,1
birch142,birch,160,1
birch143,birch,188,1
birch144,birch,148,1
birch145,birch,213,1
birch146,birch,304,1
birch147,birch,219,1
birch148,birch,353,1
birch149,birch,330,1
birch150,birch,293,1
birch151,birch,186,1
birch152,birch,218,1
birch153,birch,220,1
birch154,birch,245,1
birch155,birch,336,1
birch156,birch,380,1
birch157,birch,396,1
birch158,birch,299,1
birch159,birch,208,1
birch160,birch,331,1
birch161,birch,232,1
birch162,birch,269,1
birch163,birch,354,1
birch164,birch,156,1
birch165,birch,209,1
birch166,birch,140,1
birch167,birch,123,1
birch168,birch,107,1
birch169,birch,102,1
birch170,birch,345,1
birch171,birch,263,1
birch172,birch,296,1
birch173,birch,397,1
birch174,birch,247,1
birch175,birch,200,1
birch176,birch,304,1
birch177,birch,181,1
birch178,birch,177,1
birch179,birch,115,1
birch180,birch,107,1
birch181,birch,298,1
birch182,birch,174,1
birch183,birch,377,1
birch184,birch,129,1
birch185,birch,389,1
birch186,birch,294,1
birch187,birch,230,1
birch188,birch,166,1
birch189,birch,140,1
birch190,birch,336,1
birch191,birch,255,1
birch192,birch,107,1
birch193,birch,118,1
birch194,birch,374,1
birch195,birch,131,1
birch196,birch,368,1
birch197,birch,166,1
birch198,birch,121,1
birch199,birch,240,1
birch200,birch,160,1
birch201,birch,321,1
birch202,birch,146,1
birch203,birch,197,1
birch204,birch,114,1
birch205,birch,355,1
birch206,birch,166,1
birch207,birch,242,1
birch208,birch,198,1
birch209,birch,329,1
birch210,birch,299,1
birch211,birch,268,1
birch212,birch,237,1
birch213,birch,233,1
birch214,birch,224,1
birch215,birch,225,1
birch216,birch,130,1
birch217,birch,189,1
birch218,birch,279,1
birch219,birch,319,1
birch220,birch,386,1
birch221,birch,367,1
birch222,birch,131,1
birch223,birch,280,1
birch224,birch,380,1
birch225,birch,311,1
birch226,birch,375,1
birch227,birch,202,1
birch228,birch,374,1
birch229,birch,317,1
birch230,birch,135,1
birch231,birch,236,1
birch232,birch,137,1
birch233,birch,228,1
birch234,birch,190,1
birch235,birch,149,1
birch236,birch,177,1
birch237,birch,130,1
birch238,birch,204,1
birch239,birch,319,1
birch240,birch,122,1
birch241,birch,127,1
birch242,birch,146,1
birch243,birch,362,1
birch244,birch,340,1
birch245,birch,356,1
birch246,birch,289,1
birch247,birch,150,1
birch248,birch,260,1
birch249,birch,120,1
birch250,birch,164,1
birch251,birch,372,1
birch252,birch,116,1
birch253,birch,326,1
birch254,birch,165,1
birch255,birch,302,1
birch256,birch,328,1
birch257,birch,112,1
birch258,birch,368,1
birch259,birch,238,1
birch260,birch,146,1
birch261,birch,228,1
birch262,birch,266,1
birch263,birch,143,1
birch264,birch,254,1
birch265,birch,117,1
birch266,birch,296,1
birch267,birch,129,1
birch268,birch,233,1
birch269,birch,260,1
birch270,birch,166,1
birch271,birch,233,1
birch272,birch,294,1
birch273,birch,159,1
birch274,birch,255,1
birch275,birch,148,1
birch276,birch,317,1
birch277,birch,225,1
birch278,birch,357,1
birch279,birch,385,1
birch280,birch,205,1
birch281,birch,269,1
birch282,birch,273,1
birch283,birch,360,1
birch284,birch,300,1
birch285,birch,399,1
birch286,birch,346,1
birch287,birch,153,1
birch288,birch,166,1
birch289,birch,329,1
birch290,birch,368,1
birch291,birch,386,1
birch292,birch,397,1
birch293,birch,366,1
birch294,birch,374,1
birch295,birch,115,1
birch296,birch,249,1
birch297,birch,180,1
birch298,birch,202,1
birch299,birch,289,1
birch300,birch,299,1
birch301,birch,366,1
birch302,birch,266,1
birch303,birch,149,1
birch304,birch,309,1
birch305,birch,276,1
birch306,birch,164,1
birch307,birch,394,1
birch308,birch,133,1
birch309,birch,122,1
birch310,birch,253,1
birch311,birch,373,1
birch312,birch,260,1
birch313,birch,313,1
birch314,birch,252,1
birch315,birch,263,1
birch316,birch,280,1
birch317,birch,239,1
birch318,birch,266,1
birch319,birch,366,1
birch320,birch,356,1
birch321,birch,104,1
birch322,birch,369,1
birch323,birch,162,1
birch324,birch,176,1
birch325,birch,262,1
birch326,birch,266,1
birch327,birch,267,1
birch328,birch,393,1
birch329,birch,135,1
birch330,birch,331,1
birch331,birch,243,1
birch332,birch,345,1
birch333,birch,332,1
birch334,birch,286,1
birch335,birch,294,1
birch336,birch,140,1
birch337,birch,396,1
birch338,birch,128,1
birch339,birch,168,1
birch340,birch,124,1
birch341,birch,368,1
birch342,birch,351,1
birch343,birch,394,1
birch344,birch,228,1
birch345,birch,225,1
birch346,birch,393,1
birch347,birch,273,1
birch348,birch,285,1
birch349,birch,289,1
birch350,birch,306,1
birch351,birch,257,1
birch352,birch,337,1
birch353,birch,274,1
birch354,birch,372,1
birch355,birch,359,1
birch356,birch,185,1
birch357,birch,114,1
birch358,birch,175,1
birch359,birch,228,1
birch360,birch,213,1
birch361,birch,388,1
birch362,birch,168,1
birch363,birch,157,1
birch364,birch,194,1
birch365,birch,310,1
birch366,birch,125,1
birch367,birch,150,1
birch368,birch,379,1
birch369,birch,236,1
birch370,birch,154,1
birch371,birch,204,1
birch372,birch,233,1
birch373,birch,134,1
birch374,birch,392,1
birch375,birch,369,1
birch376,birch,140,1
birch377,birch,137,1
birch378,birch,211,1
birch379,birch,188,1
birch380,birch,361,1
birch381,birch,321,1
birch382,birch,111,1
birch383,birch,288,1
birch384,birch,349,1
birch385,birch,245,1
birch386,birch,212,1
birch387,birch,202,1
birch388,birch,352,1
birch389,birch,220,1
birch390,birch,317,1
birch391,birch,331,1
birch392,birch,287,1
birch393,birch,378,1
birch394,birch,196,1
birch395,birch,346,1
birch396,birch,137,1
birch397,birch,231,1
birch398,birch,308,1
birch399,birch,203,1
birch400,birch,104,1
