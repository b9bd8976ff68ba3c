# An orchard of 8 by 4 valves, with a poor radio and worse batteries.
farm 8 4
loss 25%
repeats 10%
delay 300ms
crashes every 2h
tears 2%

# The first schedule goes in at one corner.
water 1-16 06:00 30m
water 17-32 06:30 30m
load 1 at 1
settle 1h

# With nothing new to say, the valves go quiet.
crashes never
run 10m
run 50m
run 5h10m
show

# The second row loses power, which cuts off the first. A new schedule goes in at the far corner.
off 9-16
water 1-32 06:00 10m
water 1-32 19:00 10m
load 2 at 32
run 30d10m
show

# A month later the power is back.
on 9-16
run 10s
show
settle 1h
