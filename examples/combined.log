pipe P-1042
from MH-104
to MH-105
length 61.5 m

0.0     START
4.2     RF 03 ; fine roots at a joint
12.4    CL S1 12
18.0    CL F1 12
23.5    OB 04-08 ; camera can't pass
23.5    STOP
23.5    UNSEEN 30.1
30.1    START
30.1    OB 04-08
30.1    DS S2 05-07
39.5    DS F2 05-07
52.5    FC 08-11
61.5    STOP
