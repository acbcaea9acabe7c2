pipe P
from A
to B
length 20.0 m

0.0     START
3.0     RF
4.0     RF
5.0     RF
6.5     RF
20.0    STOP
