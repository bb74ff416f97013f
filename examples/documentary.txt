# The Lighthouse Keepers, rough cut. 29.97 drop-frame.
00:00:00;00 Bars and tone
00:00:30;00 Slate
00:00:42;15 Cold open: storm
00:01:00;02 Opening titles
00:01:02;03 Music in
00:02:18;20 Interview: Zoë Marsh
00:04:45;11 Archive: the 1953 flood
00:06:07;25 Drone shot, take 45
00:08:31;09 Interview: Tom Ashby
00:10:00;00 Act 2
00:10:02;03 Night watch
00:12:54;28 Fix the boom shadow
00:15:20;00 Lamp room timelapse
00:18:09;14 Interview: the harbor master
00:20:00;00 Act 3
00:23:37;06 Last crossing
00:26:12;18 Music out
00:27:00;02 End credits
