# Nearest the chain's output first
U1  0x4BA00477
TP1 point
U2  bypass
TP2 point
U3  bypass
TP3 point
U4  bypass
U5  bypass
TP4 point
U6  0x0362D093
