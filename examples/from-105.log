pipe P-1042
from MH-105
to MH-104
length 61.5 m

0.0     START
9.0     FC 01-04
22.0    DS S1 05-07
31.4    DS F1
31.4    OB 04-08
31.4    STOP
