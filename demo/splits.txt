# The parts of a run of the Foundry: a name, when it begins, and where.
gate     after key_panel         480,256,100   floor
valve    200 before south_valve  768,256,0     facing 270
crusher  tick 1590               1200,256,0
ramp     tick 1700               1484,256,300  floor
ledge    120 before gold_bar     1850,256,200  floor facing 45
