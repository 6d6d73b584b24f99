area minimap x=1620 y=780 width=300 height=300 scenes=gameplay,replay
area "kill feed" x=1600 y=90 width=320 height=240 scenes=gameplay,replay
area abilities x=660 y=950 width=600 height=130 scenes=gameplay
area champions x=360 y=120 width=1200 height=600 scenes=draft
