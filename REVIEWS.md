# Reviews

## 2027-01-09, at 79d08a0

I drove the built site in Chromium by mouse, keys and emulated touch. I tried the ticket's cases 1 to 3, a site in a subfolder, 15 odd addresses, damaged, blocked and full storage, 200 nights, two tabs, Back and Forward, 120 replays in a row, small windows, and late and double presses at full speed and on a slowed processor. For 300 nights, the listed scores and pars matched a native build's answers and pars, and my own sum of the prizes. In 180 lineups, the choices as drawn kept the rules on tubes, colors and glow.

### Bugs

All three are on phones. Positions are in CSS pixels, a double tap is two taps 0.2 s apart on one spot, and "slowed" is DevTools' CPU throttling.

1. **On a slow phone, a double tap on a recent night continues it, and changes what's remembered.**
   - Input: at 375 by 667, answer two signs of night 77, and leave with the third lit. Then finish nine other nights, so that 77 is the tenth line. At a summary, press "Recent nights". Slowed 4 times, double-tap night 77's line at (129, 615).
   - Right: night 77 opens at "Continue the night", with its warning about the lit sign, and nothing is saved. The ticket and README.md say that opening a night from the list "changes nothing that's remembered, including the order of the nights".
   - Seen: "The last taxi beat you to it". Sign 3 is saved as unanswered, and night 77 moves from tenth to first. The saves changed in 12 of 18 tries when slowed 4 times, 8 of 8 when slowed 6 times, and none of 20 at full or half speed.
2. **On a slow phone, a double tap on a choice skips its replay.**
   - Input: at 390 by 750, reach night 77's third sign, and hail the taxi. Once it's lit, and slowed 4 times, double-tap sign 2 at (320, 500).
   - Right: the verdict and the replay, as after one tap. README.md says that "a late or double press can't move the replay".
   - Seen: the study of sign 4, and the replay can't be had again until the night is finished. That was 8 of 8 tries when slowed 4 or 6 times, 2 of 4 at half speed, and none of 4 at full speed.
3. **At full speed, a double or a late tap on a choice stops the replay at the wrong instant.**
   - Input: in that same window and round, double-tap sign 1 at (110, 500). Or let the round run out, and tap there once just as it does.
   - Right: the replay freezes at the clearest instant, as SPEC.md says and as it does after one tap in time. That's 11.00 s, or 17.21 s with no answer. The same sentence of README.md rules this out.
   - Seen: it freezes at 2.74 s in 4 of 4 tries, with the detail still broken and no choice struck out. After the late tap it freezes at 4.11 s. Both also happen at 390 by 844, on the fifth sign, at (124, 585).

### Known gaps, for the owner to decide

README.md allows each of these, but they could hurt a player.

- **A night that can't be saved may be lost with no warning.** With full storage and a best of 5,000, I finished night 77 with 3,846, and nothing said that it wasn't saved. It wasn't listed, and after I opened another night, its link said "Start the night".
- **One unreadable night loses them all.** With one answer's time out of range among 200 saved nights, the next save replaced all 200, with no notice and no copy. I damaged it by hand, and found no way for play to do so.
- **Two tabs that save at once lose one of the saves,** even for different nights, though both show their result. That was 6 of 6 tries at the same instant, and none of 18 at 20 ms or more apart.
- **Hiding the tab stops the clock for free.** I hid a lit round for over 3 seconds, and my answer still earned 848. So a player can study a screenshot at leisure, and send a friend that score.
