# A boom that's hinged to a wall, and held up by one stay.
joint foot 0 0
joint top  0 3
joint tip  4 0

support foot
support top

bar   boom foot tip
cable stay top  tip

load tip 0 -10
