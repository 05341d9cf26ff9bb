0: spin look report pause: bat book cane car cup hat net pen pin planet rat rope rose star torch
1: stop spin recite depart: ant candle cap car cup hat ladder nail net pan pen pot ship snail tie
2: speak stand prepare pause: apple bat boat cup hat pan pear pie rope rose skate sled tap tie torch
3: alert note escape step: acorn bat boat candle cane cap cat crab net pen plate rat rose sled tap
4: snore clean print scatter: bat bone cane cap car cone lamp mop nest net pan pin rat star tie
5: roar catch peel ask: apron broom cap car cat comb hat heart horn pan pear planet rat skate tree
6: rest eat hear scatter: ant car cone hat horn nest pan pear pen pie pin skate snake star tap
7: sort repeat prepare recite: ant car harp mop moth net pear pen pie pin rat rope star tie tree
8: calm retreat answer report: boat bone cane car cat lamp nail net rat rope saw snail star tap tree
9: spin reach step prepare: ant candle car cat harp hat heart mop moth pen rat ship sled sword tree
10: speak spin hear peel: cap ham hat heart map nest net pear pie pin plate rat skate sun tie
11: shout prepare print steep: apron brush cane car coat crab harp heart net pear pen pin rose tap tree
12: teach chat chant repent: bat boat candle cap car cat hat heart mop moth net pear pen rat rope
13: race clear steep retreat: acorn cap car cat nail net plate pot rope rose ship snail star tap tree
14: come cook stand peel: ant boat book coat comb cone map net pan planet plate rat sled tap tree
15: hum come steep sprint: acorn book cane cap car cat cone cup ham map nest pan pen pin rose
16: chat clean repair hasten: book cane cap car cat hat lamp map mop moth pen pie rat rope rose
17: race snore pause paint: ant bat bone cat cup hat pin planet plate pot rope rose star tap torch
18: spin race hasten answer: ant cane car cat hat nail net pen pin rat rope rose saw snail tap
19: cook prepare recite step: bone book candle cap car cat coat cone net pan pear pen rope sled tie
20: tea look recite repent: ant ball bat bell book car harp heart net pen pie pin planet tie tree
21: come dance clear chat: apron book candle cane cap car heart lamp map mop pan pear pie plate tap
22: snore cook steep repeat: acorn bat boat bone book cap coat comb hat heart net pear rose star tree
23: trace scatter prance repeat: ant apple cane cap car cat coat hat heart net pan planet pot star tree
24: race step prepare point: ant bat boat candle cane cap heart horn net pear rat rope sled tap tie
25: cook carry steep chant: acorn apron boat book cap car cat coat horn key net pan rose skate star
26: stop recite steam paint: ant apron ball bell car map nest net pan pear pie pot rat rose tie
27: tea bake prepare repeat: ant bone cake cat coat cone ham moth pear pie pin pot rope skate tree
28: clean bake print prance: boat cake cane cap car coat cone lamp mop net oven pen pin rat tap
29: dance roar point prance: boat bone broom candle cap car comb heart horn lamp map nail rat tap tie
30: cook hark chant peel: bat book cake car cat cone hat horn net pear pen planet rat sled tree
31: spin repair roar ask: apron car cat hat heart nail net pen pie pin planet plate rat skate snail
32: brace eat answer prance: cane car coat comb harp hat heart moth nest pear pen pot rat saw tap
33: act come ask repair: ant apple apron cane cap car cat mop pan pie plate rat rope skate star
34: shout speak scatter prepare: ball bat bell boat brush cat coat crab crown net pear pen rope skate star
35: hear alert pause prepare: cap car cup ham harp hat heart mop pear plate rope rose ship torch tree
36: note sort catch look: apron bat book cap car cat cone cup horn pen planet pot rat star tap
37: enter pause depart ask: ant apron candle cap cup hat ladder net planet plate rope rose skate torch tree
38: calm hear retreat chant: acorn apron car crab ham hat lamp mop nest net pear pen rope star tree
39: clear stop hasten prepare: boat car harp hat heart pear pen plate pot rat rope rose star tap tree
40: race act roar prance: ant apron bat boat car cat coat hat heart net pan pear pen scarf tap
41: trot hear scram paint: ant car ham harp hat heart lamp moth nest planet pot rat rope skate tie
42: sort calm look repair: acorn apron bat book cane car cat cone lamp pen pie planet rat star torch
43: hum speak note roar: ant apron cap car coat cone cup ham hat heart map pen rat snake tap
44: note hark brace answer: bat boat cake cap car comb cone horn ladder mop net pear pen saw skate
45: tea reach stretch print: apron cane cap car harp hat heart net pear pen pin star tap tie torch
46: step shout hasten prepare: ant brush coat crab harp hat heart nest pear pen rope rose ship tap tree
47: clean hasten ask scatter: ball bell cat cone hat lamp mop net pen planet plate rope rose skate star
48: spin cook retreat prance: ant bat book cake cap car cat hat pen ship skate star sun tap tree
49: snore note roar alert: broom cane cap car cat comb cone hat heart oven pen planet pot star tap
50: brace reach spin leap: cane coat comb harp heart moth nail pan pear pen pin planet rat sled snail
51: bake ask depart stretch: acorn bone cake candle car cat cone ladder nest net pen planet plate skate torch
52: snore alert print prepare: bat boat cane car cat cone key net pear pin plate rat rope star tap
53: sort speak repeat point: cake candle heart horn pan pear pen pie pin rat rope sled star tap tie
54: stop rest step sprint: ant candle cane car cat nail nest net pen pin pot sled snail star tie
55: come hear shout repent: ball bell brush cane coat cone crab hat mop moth pan pen pot rat rope
56: teach spin sprint prance: ant cake cane car cat hat heart nest pen pin rat rope ship skate star
57: shout eat look prance: acorn bat boat bone book brush cap car coat crab heart horn pen planet rat
58: come tea report paint: ant boat cane car cone map net pan pen pie pin rat rope tie tree
59: rest clear trace chant: ant apron cap car cat hat heart horn nail nest pan pen plate star tap
60: sort eat stretch prance: acorn cane cap car cone horn nest pan pen pin rat star tap tie torch
61: rest escape answer recite: acorn ant cane cap car coat cone net pan pen rat rose saw star tie
62: chat leap point teach: acorn cap car cone hat heart horn mop moth pear pen planet rat tap tie
63: teach bake prance scatter: ball bat bell bone cake cap car cat cone heart pan pear rat star tree
64: race dance enter sprint: candle cane car cat hat heart lamp map nest net pear pin pot rope saw
65: note chat retreat answer: boat bone cap cat coat comb heart nail net pear rat saw snail star tree
66: hark hear brace report: cake candle cane car comb cone ham heart horn map moth net pear rope tap
67: snore hear repent stretch: acorn bat bone car cat coat hat key nest net pear rope star tap torch
68: sort catch prepare repeat: apron cane cap cat cone harp horn mop moth pen pie pin rat star tree
69: enter eat repent escape: acorn ant cane cap cat coat net pie pin planet plate ring rope rose tree
70: alert hasten depart carry: candle cap car hat key ladder net pen plate rat rope rose skate star tap
71: trot shout prepare recite: brush car coat crab ham harp heart moth pan pear pen pin rat tie tree
72: eat catch retreat trace: apron cap car cat horn nail net pan pin planet plate snail star tie tree
73: roar hum chant retreat: apron bone broom cap car cat comb cup ham horn nail pan snail star tree
74: eat hasten answer tea: acorn ant boat bone car hat heart horn pen pie pin rat rope rose saw
75: hear speak depart steep: acorn candle cap cat ham heart ladder map net pear pen pie rose skate tie
76: dance speak chat rest: ant apple candle cap crab heart lamp map net oven pear plate ring skate star
77: eat clean chant answer: ant apron cap car cat cone harp hat horn lamp mop net pear saw sun
78: clear prance depart repeat: ant apple cake candle cap car ladder net pen planet plate skate star tap tree
79: reach tea retreat catch: ant apron cane cap cat harp horn map nest net pan pie pin star tree
80: cook dance scatter roar: ant apron boat book candle cap coat hat heart lamp map net pan pen star
81: note cook leap steam: ant apron bone book cane cap cone map net pear pen planet pot rat rose
82: trace act leap print: cane cap car cat hat heart net pear pen pie pin planet rat sled tie
83: calm hark spin print: acorn ant apron cake cane car cone hat horn lamp net pin rope ship snail
84: calm sort recite chant: ant apron cap car cat horn lamp map mop net pan pie sled star tap
85: alert race enter sprint: acorn apron cane car crown hat heart nest net pear pen pin plate rat tap
86: hark hear tea repair: cake car cat cone ham harp hat horn mop pear pie rat rope ship sword
87: hark pause step retreat: cake candle cap cone cup hat horn nail net rose sled snail star torch tree
88: speak stop repeat step: ant candle cat map nail pan pen planet plate pot sled snail snake tap tree
89: spin hum stop report: apron cane cap car cat cup ham nail net pin pot rat rope snail star
90: tea come hum hasten: ant cane cap cat cup ham hat mop oven pan pen pie pin rope rose
91: act eat point steep: acorn ant cap cat harp hat heart horn ladder pan pear pen rose tap tie
92: clean shout trot repeat: broom brush cake coat cone crab ham hat heart lamp mop moth pear rat tree
93: reach stop correct stand: ant cane car cat harp heart pan plate pot rat sled star tap torch tree
94: note teach look trace: ant apron bat book cane cap car cat cone heart pen planet pot rat rope
95: trot snore step prance: ant cap car cat crab ham moth nest net planet plate rat rose tap tie
96: enter note recite step: ant candle cap car cat cone heart net pen planet plate sled tap tie tree
97: trot calm print pause: cane car cat cup ham hat lamp moth net pin rat rose snail tap torch
98: stop roar chat point: broom cap car comb heart horn mop moth nail pot rose snail sword tap tie
99: note reach correct paint: ant cane cap car cone harp heart nest pan pin planet plate tap torch tree
100: sort calm hum prepare: ant bell cane cap cat cone cup ham lamp pear pen rat star sword tap
101: teach depart carry sweep: apron candle cap car cat heart key ladder net pen rat rope saw skate star
1000: alert stop come catch: apron cap cat cone horn map nest net pan planet plate pot rat tap tie
1000000000: step clean spin paint: ant cane hat lamp map nail nest pen pin rat snail star tap tie tree
4294967295: alert trace shout look: bat book brush cap car cat coat crab hat heart pen planet plate rope scarf
