# The canopy of canopy.txt, with a capacity for each member.
joint hinge 0 0
joint tip   4 0
joint low   0 3
joint high  0 7.5

support hinge
support low
support high

bar   boom  hinge tip
cable lower low   tip
cable upper high  tip

load tip 0 -12

capacity boom  50 12
capacity lower 30
capacity upper 10
