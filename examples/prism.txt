# A tensegrity prism around the axis (1, 1, 1). It has as many unknowns as equations, so counting
# them hides both its mechanism and its locked-in stress.
joint A  1 -1  0
joint B  0  1 -1
joint C -1  0  1
joint D  4  1  1
joint E  1  4  1
joint F  1  1  4

support A
support B x z
support C z

bar ae A E
bar bf B F
bar cd C D

cable ab A B
cable bc B C
cable ca C A
cable de D E
cable ef E F
cable fd F D
cable ad A D
cable be B E
cable cf C F
