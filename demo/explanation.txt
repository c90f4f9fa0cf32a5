The practice level begins at tick 1590 of the route.

start                  64,256,0 -> 1200,256,0   as you asked
trigger entrance       ready -> spent           touched on tick 40 (route line 2)
pickup red_key         in place -> taken        touched on tick 260 (route line 3)
switch key_panel       off -> spent             touched on tick 410 (route line 4)
door gate              closed -> open           by key_panel on tick 410 (route line 4)
switch north_valve     off -> spent             touched on tick 700 (route line 5)
switch south_valve     off -> spent             touched on tick 1150 (route line 6)
counter valves         0 of 2 -> 2 of 2, spent  by south_valve on tick 1150 (route line 6)
door furnace_door      closed -> open           by valves on tick 1150 (route line 6)
pickup armor           in place -> taken        touched on tick 1290 (route line 7)
door crusher           closed -> open           by crusher_cycle on tick 1580 (route line 2)
switch shutter_button  off -> on                touched on tick 1500 (route line 8)
door shutter           closed -> open           by shutter_button on tick 1500 (route line 8)
counter secrets        0 of 2 -> 1 of 2         by armor on tick 1290 (route line 7)
delay crusher_cycle    started, 130 ticks left  by crusher_cycle on tick 1580 (route line 2)
delay shutter_timer    started, 210 ticks left  by shutter_button on tick 1500 (route line 8)

Note: left out 1 touch after tick 1590.
