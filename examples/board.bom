# Nearest the chain's output first
U1  0x4BA00477
U2  bypass      socket
U3  bypass      jumper JP1
U4  bypass      bridge JP2
U5  0x0362D093
X6  spare       socket
