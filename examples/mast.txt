# A mast with four guys, carrying an antenna in a wind from the west.
joint foot  0  0  0
joint top   0  0 12
joint N     0  5  0
joint E     5  0  0
joint S     0 -5  0
joint W    -5  0  0

support foot
support N
support E
support S
support W

bar   mast  foot top
cable north N    top
cable east  E    top
cable south S    top
cable west  W    top

load top 0   0 -20  # the antenna
load top 3/2 0   0  # the wind
