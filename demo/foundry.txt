# The Foundry: three rooms in a row, and then a ramp and a jump over a pit.
# Seen from the side, with x to the right:
#
#   |         #           #        crusher                 |
#   |         gate        furnace_door  _.-|       ________|
#   |_________:___________:________.-'     |  pit  |shutter
#   0        512         1024    1280    1536     1792    2048

# Each plane is followed by what's behind it, indented, and then by what's in front.
plane 1,0,0 0
  solid
plane -1,0,0 -2048
  solid
plane 0,1,0 0
  solid
plane 0,-1,0 -512
  solid
plane 0,0,-1 -384
  solid
plane 1,0,0 1536
  plane 0,0,1 0                # the floor
    solid
  plane -1,0,2 -1280           # the ramp, which is 128 high at its lip
    solid
  plane 1,0,0 512
    empty
  plane 1,0,0 544              # the first wall, with a doorway
    plane 0,1,0 192
      solid
    plane 0,-1,0 -320
      solid
    plane 0,0,-1 -128
      solid
    empty
  plane 1,0,0 1024
    empty
  plane 1,0,0 1056             # the second wall
    plane 0,1,0 192
      solid
    plane 0,-1,0 -320
      solid
    plane 0,0,-1 -128
      solid
    empty
  empty
plane 1,0,0 1792
  plane 0,0,1 -256             # the pit
    solid
  empty
plane 0,0,1 96                 # the far ledge
  solid
empty

# The first room
trigger entrance 128,0,0 160,512,384 once
  fire crusher_cycle
pickup red_key 384,32,0 416,64,32
switch key_panel 496,128,32 512,160,64 once needs red_key
  open gate
door gate 512,192,0 544,320,128

# The second room
switch north_valve 768,496,32 800,512,64 once
  fire valves
switch south_valve 768,0,32 800,16,64 once
  fire valves
counter valves 2
  open furnace_door
door furnace_door 1024,192,0 1056,320,128
pickup armor 960,32,0 992,64,32
  fire secrets

# The jump
delay crusher_cycle 140
  toggle crusher
  fire crusher_cycle
door crusher 1344,0,32 1408,512,384
switch shutter_button 1120,0,32 1152,16,64
  open shutter
  fire shutter_timer
delay shutter_timer 300
  close shutter
door shutter 1792,0,96 1808,512,384
pickup gold_bar 1984,448,96 2016,480,128
  fire secrets
counter secrets 2

start 64,256,0 facing 0
