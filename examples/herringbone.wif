[WIF]
Version=1.1
Date=April 20, 1997
Developers=wif@mhsoft.com
Source Program=By hand

[CONTENTS]
TEXT=true
COLOR PALETTE=true
COLOR TABLE=true
WEAVING=true
WARP=true
WEFT=true
THREADING=true
TIEUP=true
TREADLING=true

[TEXT]
Title=Peat and oatmeal herringbone

[COLOR PALETTE]
Entries=2
Range=0,255

[COLOR TABLE]
1=74,56,42
2=214,198,168

[WEAVING]
Shafts=8
Treadles=8
Rising Shed=true

[WARP]
Threads=48
Color=1

[WEFT]
Threads=16
Color=2

[THREADING]
1=1
2=2
3=3
4=4
5=5
6=6
7=7
8=8
9=6
10=5
11=4
12=3
13=2
14=1
15=8
16=7
17=1
18=2
19=3
20=4
21=5
22=6
23=7
24=8
25=6
26=5
27=4
28=3
29=2
30=1
31=8
32=7
33=1
34=2
35=3
36=4
37=5
38=6
39=7
40=8
41=6
42=5
43=4
44=3
45=2
46=1
47=8
48=7

[TIEUP]
1=1,2,5,6
2=2,3,6,7
3=3,4,7,8
4=1,4,5,8
5=1,2,5,6
6=2,3,6,7
7=3,4,7,8
8=1,4,5,8

[TREADLING]
1=1
2=2
3=3
4=4
5=5
6=6
7=7
8=8
9=1
10=2
11=3
12=4
13=5
14=6
15=7
16=8
