[WIF]
Version=1.1
Date=April 20, 1997
Developers=wif@mhsoft.com
Source Program=By hand

[CONTENTS]
TEXT=true
COLOR PALETTE=true
COLOR TABLE=true
WEAVING=true
WARP=true
WEFT=true
THREADING=true
TIEUP=true
TREADLING=true

[TEXT]
Title=Herringbone towel

[COLOR PALETTE]
Entries=2
Range=0,255

[COLOR TABLE]
1=74,56,42
2=214,198,168

[WEAVING]
Shafts=8
Treadles=6
Rising Shed=true

[WARP]
Threads=66
Color=1

[WEFT]
Threads=40
Color=2

[THREADING]
1=0
2=1
3=2
4=3
5=4
6=1
7=2
8=3
9=4
10=1
11=2
12=3
13=4
14=5
15=6
16=7
17=8
18=6
19=5
20=4
21=3
22=2
23=1
24=8
25=7
26=1
27=2
28=3
29=4
30=5
31=6
32=7
33=8
34=6
35=5
36=4
37=3
38=2
39=1
40=8
41=7
42=1
43=2
44=3
45=4
46=5
47=6
48=7
49=8
50=6
51=5
52=4
53=3
54=2
55=1
56=8
57=7
58=2
59=1
60=4
61=3
62=2
63=1
64=4
65=3
66=0

[TIEUP]
1=1,2,5,6
2=2,3,6,7
3=3,4,7,8
4=1,4,5,8
5=1,3,5,7
6=2,4,6,8

[TREADLING]
1=5
2=6
3=5
4=6
5=5
6=6
7=5
8=6
9=1
10=2
11=3
12=4
13=1
14=2
15=3
16=4
17=1
18=2
19=3
20=4
21=1
22=2
23=3
24=4
25=1
26=2
27=3
28=4
29=1
30=2
31=3
32=4
33=5
34=6
35=5
36=6
37=5
38=6
39=5
40=6
