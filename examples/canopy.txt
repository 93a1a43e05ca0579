# A boom that's hinged to a wall, and held up by two stays.
joint hinge 0 0
joint tip   4 0
joint low   0 3
joint high  0 7.5

support hinge
support low
support high

bar   boom  hinge tip
cable lower low   tip
cable upper high  tip

load tip 0 -12
