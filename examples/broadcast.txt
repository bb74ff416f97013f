start 00:58:30;00
00:58:30;00 Bars and tone
01:00:00;00 Cold open
01:01:02;03 Music in
01:10:00;00 Act 2
01:12:00;02 +3
01:27:00;02 End credits
END 01:27:30;00
