Forest: 3,000 plots of 6 types, with a true volume of 752459
Goal: within 10% of that (give or take 75245 9/10) in at least 90% of samples

Plan suggested: t0 5 of 500, t1 6 of 500, t2 6 of 500, t3 5 of 500, t4 5 of 500, t5 5 of 500
  Scale up by           t0 100, t1 83 1/3, t2 83 1/3, t3 100, t4 100, t5 100
  Possible samples      1882123721804462109105927021658008427308896616264060073190400000000000000
  Too low               94011685728950355993794235077758303393204838278463544927218632940603450 (4.99%)
  Within tolerance      1694479509659324050899058013218700424896649983690699441498145319148203098 (90.03%)
  Too high              93632526416187702213074773361549699019041794294897086765036047911193452 (4.97%)
  Accurate enough       yes
  Average walking cost  632.76
  Lowest estimate       305000
  Mean estimate         752459
  Highest estimate      1196066 2/3
  Standard error        45687.03

  Estimate                                                                                   Samples   Share
  300000 to under 350000                               235308078990258408424376202538775335968335671  <0.01%
  350000 to under 400000                     1442960037340230805194732905376487596031771367795434539  <0.01%
  400000 to under 450000                699818899959404750980650991459936036959071199254658427362538  <0.01%
  450000 to under 500000            6314136765528281339514367917059357815813983829430410566338994754  <0.01%
  500000 to under 550000         5032544513219988449637609413281748301042048512934440146750864579983  <0.01%
  550000 to under 600000       685652381033542497980777741244874828344068452202776857081301649999294   0.03%
  600000 to under 650000     22449189545755668943005409226823028946701695520392512509978469626108192   1.19%
  650000 to under 700000    214138873219462640012847886225040063169714034712105743008944642456849692  11.37%
  700000 to under 750000    663014738190681585686425556957540871847625354361825174739219778792696607  35.22%
  750000 to under 800000    699885838740850817235556153427086756804286848343965053984096510193158683  37.18%
  800000 to under 850000    251667962191938060301437844038944000730245329347493138736666331603978093  13.37%
  850000 to under 900000     29282607564593666465120941892028716425501519681320455123812491760098807   1.55%
  900000 to under 950000       985935626505671608035439294274903983757571218579526006856691844785635   0.05%
  950000 to under 1000000        7874984997421616487291212622964028596859924044948369813062278399659  <0.01%
  1000000 to under 1050000         10498113280692510623849519552973755766500708637498450436053293308  <0.01%
  1050000 to under 1100000             1179945965586991893046227260968413876150968118314857971038378  <0.01%
  1100000 to under 1150000                   2221281686187174743994615591704632936732274612785376453  <0.01%
  1150000 to under 1200000                             262360988330673454920318567864532133589509714  <0.01%

Cheapest plan that is accurate often enough: suggested
  It costs 632.76 on average, and 90.03% of its samples are within tolerance.
