[WIF]
Version=1.1
Date=April 20, 1997
Developers=wif@mhsoft.com
Source Program=By hand

[CONTENTS]
TEXT=true
COLOR PALETTE=true
COLOR TABLE=true
WEAVING=true
WARP=true
WEFT=true
THREADING=true
TIEUP=true
TREADLING=true

[TEXT]
Title=Twill for a counterbalance loom

[COLOR PALETTE]
Entries=2
Range=0,255

[COLOR TABLE]
1=74,56,42
2=214,198,168

[WEAVING]
Shafts=4
Treadles=4
Rising Shed=false

[WARP]
Threads=12
Color=1

[WEFT]
Threads=8
Color=2

[THREADING]
1=1
2=2
3=3
4=4
5=1
6=2
7=3
8=4
9=1
10=2
11=3
12=4

[TIEUP]
1=1
2=2
3=3
4=4

[TREADLING]
1=1
2=2
3=3
4=4
5=1
6=2
7=3
8=4
