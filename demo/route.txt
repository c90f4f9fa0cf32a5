# A run of the Foundry: the tick, and what was touched.
40    entrance
260   red_key
410   key_panel
700   north_valve
1150  south_valve
1290  armor
1500  shutter_button
1900  gold_bar
