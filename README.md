# Read the Puddle

A neon sign hangs just out of view, and its upside-down reflection writhes in a puddle. You pick it from a row of similar signs, and the sooner you do, the more you score. The game is a web page, written in Stet.

## How to play

1. **Study the choices** for as long as you like, and then hail a taxi. The sign lights up as the taxi hits the water.
2. **Click the sign that you see,** or press its number. Lulls drift across the puddle, so you can read a fragment at a time. More taxis come after 3, 7 and 12 seconds, and the one at 18 ends the round.
3. **Watch the replay.** It freezes where the deciding detail was clearest, beside a close-up of when you answered. You can scrub through it, or press a choice to see the clue that rules it out.

A night is six signs, with more choices and rougher water as it goes on. Its summary sets your score against par, recaps each sign, and copies a link that gives a friend the same night. Your browser keeps your best score and your recent nights.

## How to run it

You need Stet, and Node 22.15 or later.

    stet run --watch

1. Open <http://127.0.0.1:8080/?night=77>, and press "Start the night" and then "Hail a taxi".
2. Press 3 within three seconds of the sign's lighting up. The replay says "You read it!", that the deciding detail was the amber fin, which was clearest at 2.82 s, and "Readable at 2.60 s, for a par of 688."
3. Wait a second, and press 1. It says "The green stripe rules out sign 1."

A night is played only once, so use a new private window to try that again. To publish the game, run `stet release`, which writes the site to site/dist.

## The rules

### What must always hold

1. Exactly one choice is the reflected sign. Every other differs by at least one whole tube, within what the calm puddle reflects. All have the same colors, and nearly the same glow.
2. A round's par is the same for everyone, whatever they answered. Its readable instant is the first by which every wrong choice has been ruled out.
3. Nothing shows a round's clues or par until that round is scored.
4. While a night is remembered, no reload, link or second tab changes a result, scores a round twice, or starts the clock again on a sign that you've seen lit.
5. A night that you continue has just the answers, score and replays that it had when you left. Its score in "Recent nights" is the one that you see when you open it.
6. Looking at a replay or at "Recent nights", or opening a night from there, changes no result, score or best, nor anything that's remembered, including the order of the nights.
7. A double press that changes the screen leaves the game, and what's remembered, just as one press would, by touch, mouse or keyboard.
8. If the browser resets its graphics, no clock, score or save changes. As soon as it has recovered, and with no press, you see what you'd have seen without the reset.

### The prize and the clock

- A right answer earns the prize, which falls from 1,000 to 281. It goes by the calmest that the water has been so far, so a fresh taxi only holds it. An answer at 2.5 seconds earns 700, and one in the splash at 3 earns 641.
- A round pauses only while its tab is hidden. Otherwise its clock counts all the time that passes, however far apart the frames are.
- An answer earns what the meter shows, unless that frame is over a quarter of a second old, and then it's timed when it's given.

### Clues, par and the replay

- A **clue** is a tube of the real sign that some choice lacks. It's read once it has stayed at least 75% clear for 0.20 s, or at 17.99 s if it never does.
- A wrong choice is **ruled out** by the first clue to be read that it lacks, or by the sign's earlier tube in a tie. The replay strikes it out from that instant on.
- The sign is **readable** when the last wrong choice is ruled out. In a tie, the lowest-numbered counts as the last.
- A round's **par** is the prize at the readable instant, and a night's is the sum of its rounds'. Pars are worked out from the night's number, and aren't saved. A right answer is compared with par, and a wrong one with the instant at which it was ruled out.
- The **deciding detail** is the clue that ruled out your wrong pick. If you were right or didn't answer, it's the one that ruled out the last wrong choice.
- The replay runs to the first taxi after both your answer and the readable instant, so the clearest instant may come after your answer.
- Pressing a wrong choice, or its number, freezes the replay where it was ruled out, and spotlights its clue. The real sign stands for the last wrong choice. Scrubbing, a close-up or "Watch again" goes back to the deciding detail, which the close-ups and the graph never leave.
- A replay from the recap has that sign's number and the night's final score. "Back to the summary" returns to that sign in the recap.

### Double and late presses

- An answer to a lit sign is never ignored.
- For half a second after a press changes the screen, a repeat does nothing. That's the same key, or a tap or click within 48 pixels across and down. Opening or closing "Recent nights" changes the screen, and "Sound" and scrubbing don't.
- For half a second after a round ends, the choices do nothing, even if it was ended by continuing or in another tab. Reopening a replay doesn't count. If the round ran out, no other control works either, counting from the frame that ended it.
- A repeat, or a press after a round runs out, is judged by when it began, however slow the device is and however long you hold it. A tap or click changes the screen as you let go, so its half second runs from then.
- A number key that's held down never moves a replay.

### Leaving a night, and coming back

- A night has begun once its first sign has lit, and is finished once you press "Finish". The browser remembers the 200 that you played most recently. Continuing a night counts as playing it, but opening it doesn't.
- A link opens the night that it names. If no link named the tab's night, the address notes it as `?playing=`, so that a reload keeps it until it's finished. Any other address opens the night last played if that's unfinished, and otherwise a new one, which is never one that's remembered.
- "Continue the night" returns to the study or the replay that you left, or to the study if the first taxi was still coming. It scores a sign that you left lit as unanswered.
- A night is played once. A finished night's link opens its summary, and doesn't announce a new best again.
- With two tabs on one night, the first result that's saved for a round stands in both. A sign lights in just one. The other says so, and scores nothing unless you continue there.
- You can play a night to its end with no room to save, or with saves that can't be read. A night that has been saved once needs no more room.
- A reload at "Recent nights", or in a replay from the recap, does what it does on the screen that you came from.

### Recent nights

- The first screen and the summary offer "Recent nights" if any night is remembered. It lists the ten that were played most recently, the latest first, each with the score and par of its scored rounds. A night says "Unfinished" until it's finished.
- The list goes by what's saved when you press the button. While it's open, its nights keep their places, and their figures follow any other tab.
- Pressing a line opens that night as its link does, with no friend's score. The link replaces the address, and adds no step to the browser's history.
- "Back", Escape or a click outside returns to the screen as it was, with the focus on "Recent nights".

## Limits

- Stet's pages are experimental, and the game has been tried only in Chromium. The page is blank without WebAssembly.
- The game needs sight. A light high-contrast theme loses the strike-outs, and makes some tubes faint.
- A number key has to type a plain digit, which the top row doesn't on some keyboards, such as French ones.
- On a phone under about 700 pixels high, or 340 on its side, you may have to scroll to the choices in a replay.
- The notice about a failed save covers a phone's bottom choices until it's dismissed.
- Rules 4 and 5 rest on the browser's storage. It can miss one of two saves that tabs make within a few milliseconds, and a browser that's killed can lose its last minute of saves. Another browser, or cleared storage, starts afresh.
- A night that there was no room to save isn't listed, and is lost at a reload. If any saved night can't be read, the next save replaces them all.
- Nothing vouches for the score in a link, and hiding the tab pauses a round at no cost.
- Clarity goes only by the ripples, so now and then a passing taxi shades the tip of a detail that counts as clear.
- A few rounds can be decided only as the last taxi comes. Of 120,000 that were timed, half took at most 6 seconds, and five took 17 or more.

## What's proved, and what's only tested

### Proved

The proofs cover the rules, which are mostly in site/src/rules, whenever those give an answer. They don't cover the page that calls them, and they take clarity from a formula whose match with the picture is only tested.

- **The choices.** Just one is the real sign, and only that one is marked right. Of any two, each has a whole tube that the other lacks, and every such tube lies within what the calm puddle reflects. All have the same colors, and none has over 2% more glow, which is reckoned from the tubes' lengths and colors. This is checked on every deal, and the check is proved to take just the signs that keep it.
- **The prize.** It falls from 1,000 to 281, waiting never raises it, and a fresh taxi holds it. It follows a figure for the water's roughness, and each round's taxis hit just when that figure assumes. Even the latest right answer beats a blind guess on average.
- **The clock.** The sign is dark until the first taxi. An answer counts only in the 18 seconds from then, and is timed to within 0.01 s.
- **A night.** Its number decides its six rounds, which have 4, 4, 5, 5, 6 and 6 choices. Only a round's first answer counts, and no round is skipped or scored twice. The score goes up by the prize for a right answer, and by nothing else.
- **What's remembered.** No step of play changes a result, lights a sign twice or scores a round twice, going by this tab and what's saved. A tab that's behind can't take a step, and one that's up to date can always take the next. Continuing keeps every answer, and scores a sign that was left lit as unanswered. A step makes its night the latest, and keeps the next 199 as they were. Given the address's numbers, the night to open is the one that the rules above name.
- **Recent nights.** They're the ten latest, in order. Each has the answers and score that its link opens, and the par of just its scored rounds.
- **Clues and par.** Reading a clue, ruling out a choice, the readable instant and a round's par all follow the rules above, whatever was answered. The real sign is never ruled out, and par is from 281 to 999.
- **The replay.** Its deciding detail and its end follow the rules above. Its clearest instant is that detail's best in the replay, and is at least 75% clear unless the replay runs to the last taxi.
- **Presses,** given their times and which ones changed the screen. None is ignored while a sign is lit, or once half a second has passed since the round ran out and since each such change. Otherwise, a press is ignored in the half second after a round runs out, and so is the same key in the half second after it changes the screen.

The compiler also checks that nothing is saved by opening a replay from the recap, by watching, scrubbing or examining a replay, by going back to the summary, or by using "Recent nights".

### Checked as it runs

The page checks that a link's night and score are in range, and that saved nights are ones that play could have left. In tests, six claims are also checked after every event. They say that the screen agrees with how far the night has got, that the sign is dark while you study, and that an unscored round has no replay or par.

### Only tested

These have been tried for every case:

- All 999,999 nights can be dealt, and every clue in them gets at least 85% clear.
- All the signs of a design are fair beside each other, and are painted within 3% of each other's light before the shore cuts any off. Each version of a detail strays 10 pixels from all that a rival sign could have.

These are tested on samples:

- **The picture agrees with the rules.** The choices look different and about as bright, and just one matches the puddle on a screenshot. The ripples follow the roughness, every fragment gets a lull, a high clarity looks clear, and the dark street gives nothing away. The taxis come at 3, 7 and 12 seconds, and the answer's place in the row is random.
- **The page shows the right words and figures.** That includes the rulings, which are also compared with a slow model, the summary's total par, your answer's time, and how your answer compares with par and with the clearest instant. No clue or par shows early.
- **The page times and stops presses rightly,** by finger, mouse and key, at low frame rates, on a processor that's slowed up to 6 times, and when it hears of them seconds late. That includes which taps are at the same spot, noticing that the screen has changed, and holding the choices after a round.
- **The page saves and reads back rightly.** That covers addresses, reloads, "Recent nights", your best score, two tabs, a tab that slept, and storage that's full or unreadable.
- **The layout fits.** No window crops or covers the reflection, or distorts a choice, in 14 sizes from 280 to 2,560 pixels wide. The puddle shows together with the choices, or with the replay's controls, in 101 sizes down to 320 by 480 and 568 by 300. Labels, the summary and the list fit too.
- **A graphics reset** on any screen leaves the same pictures, words and saves.

Nothing checks how the sounds sound.

## The code

| In site/src | What it has |
|-|-|
| rules/ | The rules and their claims, with no state of the page's |
| signs/, water/, scene/ | The eight designs, the ripples and their reflection, and the rest of the canvas |
| game.stet | The night in play, and the screen that's up |
| street_clock, round_clock, playback, idle, timekeeper, motion | The clocks of the round, the replay and the other screens |
| presses, choosing, round_end | What a press does, and which are ignored. Draw any new dialog in `GuardedDialog` |
| memory, best, recent, other_tabs, address, challenge | What's saved, and what's in the address |
| app.stet, views/, wording, sound | The markup, words and sounds. A view's styles are beside it, and shared ones are in site/style.css |

The page's tests are named for their subjects, and share helpers.tests. The scripts in site/test drive the built site. Both need Chromium, on the PATH or at CHROME_PATH. To check everything, run:

    stet prove --thorough
    stet test --thorough --scripts

Trying every night takes two minutes on four cores, so those commands only pin eight rounds. **Run this when you change dealing, a design or the water:**

    stet build slow/every_night.stet && tmp/every_night

The page uses Stet's look, icons and shortcuts, and its dialog for the recent nights. A round's messages aren't dialogs, since a modal would lock the choices that you need to see beside them. It leaves extra/data_table, because the recap is six pictures with nothing to sort, and each recent night is one button in a fixed order.
