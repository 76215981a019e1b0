# Reviews

## 2027-01-09, at 79d08a0

I drove the built site in Chromium by mouse, keys and emulated touch. I tried the ticket's cases 1 to 3, a site in a subfolder, 15 odd addresses, damaged, blocked and full storage, 200 nights, two tabs, Back and Forward, 120 replays in a row, small windows, and late and double presses at full speed and on a slowed processor. For 300 nights, the listed scores and pars matched a native build's answers and pars, and my own sum of the prizes. In 180 lineups, the choices as drawn kept the rules on tubes, colors and glow.

### Bugs

All three are on phones. Positions are in CSS pixels, a double tap is two taps 0.2 s apart on one spot, and "slowed" is DevTools' CPU throttling.

1. **On a slow phone, a double tap on a recent night continues it, and changes what's remembered.**
   - Input: at 375 by 667, answer two signs of night 77, and leave with the third lit. Then finish nine other nights, so that 77 is the tenth line. At a summary, press "Recent nights". Slowed 4 times, double-tap night 77's line at (129, 615).
   - Right: night 77 opens at "Continue the night", with its warning about the lit sign, and nothing is saved. The ticket and README.md say that opening a night from the list "changes nothing that's remembered, including the order of the nights".
   - Seen: "The last taxi beat you to it". Sign 3 is saved as unanswered, and night 77 moves from tenth to first. The saves changed in 12 of 18 tries when slowed 4 times, 8 of 8 when slowed 6 times, and none of 20 at full or half speed.
2. **On a slow phone, a double tap on a choice skips its replay.**
   - Input: at 390 by 750, reach night 77's third sign, and hail the taxi. Once it's lit, and slowed 4 times, double-tap sign 2 at (320, 500).
   - Right: the verdict and the replay, as after one tap. README.md says that "a late or double press can't move the replay".
   - Seen: the study of sign 4, and the replay can't be had again until the night is finished. That was 8 of 8 tries when slowed 4 or 6 times, 2 of 4 at half speed, and none of 4 at full speed.
3. **At full speed, a double or a late tap on a choice stops the replay at the wrong instant.**
   - Input: in that same window and round, double-tap sign 1 at (110, 500). Or let the round run out, and tap there once just as it does.
   - Right: the replay freezes at the clearest instant, as SPEC.md says and as it does after one tap in time. That's 11.00 s, or 17.21 s with no answer. The same sentence of README.md rules this out.
   - Seen: it freezes at 2.74 s in 4 of 4 tries, with the detail still broken and no choice struck out. After the late tap it freezes at 4.11 s. Both also happen at 390 by 844, on the fifth sign, at (124, 585).

### Known gaps, for the owner to decide

README.md allows each of these, but they could hurt a player.

- **A night that can't be saved may be lost with no warning.** With full storage and a best of 5,000, I finished night 77 with 3,846, and nothing said that it wasn't saved. It wasn't listed, and after I opened another night, its link said "Start the night".
- **One unreadable night loses them all.** With one answer's time out of range among 200 saved nights, the next save replaced all 200, with no notice and no copy. I damaged it by hand, and found no way for play to do so.
- **Two tabs that save at once lose one of the saves,** even for different nights, though both show their result. That was 6 of 6 tries at the same instant, and none of 18 at 20 ms or more apart.
- **Hiding the tab stops the clock for free.** I hid a lit round for over 3 seconds, and my answer still earned 848. So a player can study a screenshot at leisure, and send a friend that score.

## 2027-01-09, second review, at 916716d

I drove the built site in Chromium, and looked where the review above didn't: a graphics reset, no WebAssembly, high contrast, large fonts, a missing clipboard, an unreadable best score, keyboard layouts, held and repeated keys, double clicks on the buttons between screens, and memory over 6,000 frames. In 1,000 random windows, half in a round and half in a replay, nothing covered the reflection or left the screen where README.md says that it fits.

I also tried README.md's gap about a taxi shading a detail, on the 240,000 rounds of nights 1 to 40,000. By the taxi's outline, that touches 153 replays of a right answer at 2 s. In the worst (night 5459, sign 5), the detail can still be read.

The three bugs above are still open, since no code has changed.

### Bug

1. **After the browser resets its graphics, the picture is ruined until the next sign, and on a phone the deciding detail can be off the screen.** A browser does that when its graphics process is restarted, as after a driver's fault or when a phone is short of memory. I forced it, and don't know how often players meet it.
   - Input: as a phone of 390 by 844, at 3 device pixels to one, reach the study of night 77's fourth sign. Send DevTools' `Browser.crashGpuProcess`, and wait four seconds, in which the browser restores the canvas. Then hail the taxi.
   - Right: the street and the whole reflection, as without the reset. SPEC.md says that the differences "always lie within the part the puddle reflects", so the player has to be able to see that part.
   - Seen: the puddle is two thirds of its size, and runs off the left edge. The basil leaf, which is all that tells sign 1 from the real sign 4, is out of sight, so the player has to guess. The round is scored as usual, and the replay says that the leaf was "96% clear" when I answered. The street is gone, and the taxis and the rain leave smears that never clear.
   - At 1280 by 800, with 1 device pixel to one, the puddle stays in place amid the same smears. A reset during a frozen replay leaves the picture and both close-ups blank. All six resets that I tried spoiled the picture.

### For the owner to decide

Neither SPEC.md nor README.md settles these, but they could hurt a player.

- **Enter, pressed twice, goes through two screens.** A held Enter and a double click didn't. The presses were 0.2 or 0.35 s apart, on a desktop at full speed, and each of these happened in every try:
  - On a recent night that was left lit, it also continues the night. That scores the sign as unanswered and reorders the nights, as in the first review's bug 1.
  - On "Finish", it starts another night, so the summary is skipped and the friend's score leaves the address.
  - On "Next sign", it hails the taxi, so there's no study. On a choice, it skips the replay.
- **The notice about a failed save covers choices on a phone.** At 375 by 667, with full storage, finish a night with a new best, and press "Play another night". "Your changes couldn't be saved on this device" lies over the bottom row of choices in all six rounds, unless it's dismissed. Turning the sound off brings it up too.
- **With WebAssembly turned off, the page is blank,** with no word of why. I ran Chromium with `--js-flags=--jitless`.
- **In a light high-contrast theme, no choice is struck out in the replay,** and the green and cyan tubes are faint on white. The "Out at" times still show.
- **The top row's number keys do nothing where they don't type a plain digit.** I sent the "3" key as French, Czech and Persian keyboards do. Shift with it on a French one works, and so does the number pad.
