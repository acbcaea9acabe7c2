# Defects, from 1 to 5. Each line is CODE GRADE [OPPOSITE].
DS 1
RF 1
CL 2
FC 3
JU 4 JD
JD 4 JU
OB 5

# Features, which leave the pipe sound.
TF 0
WL 0
LL 0 LR
LR 0 LL
