# Read the Puddle

A neon sign hangs just out of view, and its upside-down reflection writhes in a puddle. Pick it from a row of similar signs before the water settles.

    stet run --watch    # serves it at http://127.0.0.1:8080
    stet release        # writes the site to site/dist

It's written in Stet, whose pages are experimental. It needs Node 22.15 or later to build, and has been tried only in Chromium.

## How to play

1. **Study the choices** for as long as you like, and then hail a taxi. The sign lights up as the taxi hits the water.
2. **Click the sign that you see,** or press its number. Lulls drift across the puddle, so you can read a fragment at a time. More taxis come after 3, 7 and 12 seconds, and the one at 18 ends the round.
3. **Watch the replay.** It freezes where the deciding detail was clearest, beside a close-up of when you answered. You can scrub through it, and watch each wrong choice being struck out. Press a choice, or its number, to see the clue that rules it out.

A night is six signs, with more choices and rougher water as it goes on. At the end you can set your score against par, open any sign's replay from the recap, and copy a link that gives a friend the same night. Your best score stays in your browser, and "Recent nights" takes you back to any of your last ten.

The prize falls from 1,000 to 281. For half a second after a round ends the choices do nothing, so that a press that was meant as an answer can't show a clue.

## Double and late presses

- **When a press changes the screen, a repeat within half a second does nothing.** A repeat is the same key, or a tap or click within 48 pixels across and down. Opening or closing "Recent nights" changes the screen, and "Sound" and scrubbing don't. Other presses work as usual.
- **For half a second after a round runs out, no press does anything,** so none moves or leaves its replay. That's counted from when the page ends the round, which on a slow device may be a frame after 18 seconds.
- **Both go by when you press, however slow the device is.** The half second runs from when the first press acts, which for a tap or click is as you let go. A press that begins within it does nothing, however long you hold it.
- **An answer to a lit sign is never ignored.**

This must always hold:

- A double press that changes the screen leaves the game, and what's remembered, just as one press would, by touch, mouse or keyboard.

## A graphics reset

A browser may reset its graphics, as after a driver's fault, which blanks every picture. Each is drawn again as soon as the browser has recovered, with no press. A round's clock runs on meanwhile.

This must always hold:

- A graphics reset changes no clock, score or save, and once the browser has recovered, you see what you'd have seen without it.

## Clues and par

- **A clue** is a tube of the real sign that some choice lacks. It's read at the first instant by which it has stayed at least 75% clear for 0.20 s, so from 1.00 through 1.20 makes it read at 1.20. One that never does counts as read at 17.99 s.
- **A wrong choice is ruled out** by the first clue to be read that it lacks. A tie goes to the sign's earlier tube. It's struck out while the replay is at or past that instant.
- **The sign is readable** when the last wrong choice is ruled out. The round's **par** is the prize at that instant, and a night's par is the sum of its six. A right answer is compared with par, and a wrong one with the instant at which it was ruled out.
- **Pressing a wrong choice** in a replay freezes it at that choice's instant, with the spotlight on its clue. Pressing the real sign does that for the last wrong choice. Scrubbing, a close-up or "Watch again" goes back to the deciding detail, which the close-ups and the graph never leave.
- **The half second** for which the choices do nothing also follows a round that's ended by continuing or in another tab, but not the reopening of a replay. A number key that's held down never moves a replay.
- **A replay that's opened from the recap** has that sign's number and the night's final score. "Back to the summary" returns to that sign in the recap, and a reload does what it does at the summary. Pars aren't saved, but worked out from the night's number, so older nights have them too.

These three must always hold:

- A round's par is the same for everyone, whatever they answered. Its readable instant is the first by which every wrong choice has been ruled out.
- Nothing shows a round's clues or par until that round is scored.
- Looking at a replay changes no result, score or best, nor anything that's remembered.

## Recent nights

"Recent nights" is on the first screen and the summary, if any night is remembered. It lists the ten that were played most recently, the latest first, each with its score and its par.

- **An unfinished night** says "Unfinished", until you press its "Finish". Its score and its par are both those of the rounds that have been scored, so a night with none has "Par 0".
- **The list goes by what's remembered when you press the button,** so it leaves out play that there was no room to save. While it's open, its nights keep their places, and their figures follow any other tab.
- **Pressing a line** opens that night as a link does, with no friend's score: at its summary, or at "Continue the night". Its link, such as `?night=77`, takes the place of the address, and adds no step to the browser's history.
- **"Back", Escape or a click outside the list** returns to the screen as it was, with the focus on "Recent nights". A reload does what it does on that screen.

These two must always hold:

- A night's score in the list is the one that you see when you open it.
- Looking at the list, or opening a night from it, changes nothing that's remembered, including the order of the nights and your best.

## Rules that the brief leaves open

1. **A fresh taxi only holds the prize.** The prize goes by the calmest that the water has been so far. So an answer in the splash at 3 seconds earns 641, and one in calmer water at 2.5 earns 700.
2. **The clearest instant may come after your answer.** The replay runs on to the first taxi after both your answer and the readable instant.
3. **One detail decides, even when several differ.** It's the clue that ruled out your wrong pick. If you were right or didn't answer, it's the one that ruled out the last wrong choice, or the lowest-numbered of those in a tie.
4. **A night outlasts a reload.** It has begun once its first sign has lit, and is finished once you press "Finish".
   - A reload keeps the tab's unfinished night. If no link named that night, the address notes it as `?playing=`.
   - A link opens the night that it names. Any other address opens the night last played if that's unfinished, and otherwise a new one. Opening a night doesn't count as playing it, but continuing does.
   - "Continue the night" returns to the study or the replay that you left, or to the study if the first taxi was still coming. A round that you left with its sign lit is scored as unanswered when you continue.
   - With two tabs on one night, the first result that's saved for a round stands in both. A sign lights in just one of them. The other says so, and scores nothing unless you continue there.
5. **A night is played once.** A finished night's link opens its summary and recap, with the score that it got, and doesn't announce a new best again. A new night is never one that's remembered.
   - The browser remembers the 200 nights played most recently. Another browser, or cleared storage, starts afresh. Nothing vouches for the score in a link.
   - With no room to save, or with saved nights that can't be read, you can still play a night to its end. One that couldn't be saved is lost at a reload, and unreadable ones are replaced at the next save. A night that has been saved once needs no more room.
6. **A round pauses only while its tab is hidden,** and at no cost. Otherwise its clock counts all the time that passes, however far apart the frames are. An answer earns what the meter shows, unless that frame is over a quarter of a second old, and then it's timed when it's given.

These two must always hold:

- While a night is remembered, no reload, link or second tab changes a result, scores a round twice, or starts the clock again on a sign that you've seen lit.
- A night that you continue has just the answers, score and replays that it had when you left.

They rest on the browser's storage. That has no lock, so it can miss one of two saves that tabs make within a few milliseconds, and a browser that's killed can lose its last minute of saves.

## The rules, and how they're kept

### Proved

The proofs cover the rules, which are mostly in `site/src/rules`, whenever those give an answer. **The page around them is only tested.** That's what it draws and says, how it times a press, reading its address, saving and reading back each step, following other tabs, and your best score.

The choices in every round (`lineup.stet`, `sign.stet` and `puddle.stet`):

- Exactly one choice is the hanging sign, and it's the only one that's marked right.
- Of any two choices, each has a whole tube that the other lacks. That they also look different is only tested.
- Every tube that tells choices apart lies wholly within what the calm puddle reflects, upside down.
- All the choices have the same colors, and none has over 2% more glow than another. Glow is each tube's length times its color's brightness, added up. That this matches the light that you see is only tested.

These are checked on every deal, which never takes a sign that breaks them or refuses one that keeps them. That a deal always finds enough signs isn't proved, but it has been tried for every night (see below).

The prize and the clock (`traffic.stet`, `clock.stet` and `water/ripples.stet`):

- The prize is 1,000 only at the first instant, and falls to 281. Waiting never raises it, and a fresh taxi holds it. It drops once the water is half a percent calmer than it has yet been.
- The prize goes by a figure for the water's roughness, which falls between taxis and is restored by each one. That the ripples follow this figure is only tested.
- In every round, the taxis hit the water just when the prize takes them to. That this is after 3, 7 and 12 seconds is only tested.
- Even the latest right answer earns more than a blind guess does on average.
- The sign is dark until the first taxi. An answer counts only from then until the last taxi, 18 seconds later, and its time is kept to within 0.01 s.

A night (`night.stet`):

- Its number decides its six rounds, which have 4, 4, 5, 5, 6 and 6 choices.
- The first answer in a round is the one that counts. No round is skipped or scored twice, and no answer is changed or taken back.
- A right answer earns the prize, and any other earns nothing. The score starts at 0, goes up by just what each round earns, and is at most 6,000.

The nights that are remembered (`progress.stet` and `journal.stet`), where a *step* is lighting a sign, scoring it, leaving its replay or continuing the night:

- No step changes a remembered result. No sign lights twice and no round is scored twice, going by this tab and by what's saved.
- A tab that's behind what's saved can't take a step. One that's up to date can always take the next.
- A night that you continue has just the answers that were kept. Continuing scores a sign that was left lit as unanswered, and changes no other result. A finished night takes no more steps.
- A step makes its night the latest, and leaves the 199 next most recent as they were.
- The night to open is the link's. With no link, it's the tab's own if that's unfinished, or else the latest if that is, or else a new one. A new night is never a remembered one.

The recent nights (`journal.stet` and `scorecard.stet`):

- They're the ten that were played most recently, or as many as there are, the latest first.
- Each has the same answers and score as when its link opens it, and has got just as far.
- Its par is the sum of the pars of its scored rounds, and of no others.

Clues and par (`clues.stet`):

- A clue is read at the first instant by which it has stayed 75% clear for 0.20 s, or else at 17.99 s.
- Every wrong choice is ruled out by the first clue to be read that it lacks, or by the sign's earlier tube in a tie. The real sign is never ruled out.
- The sign is readable from the instant at which the last wrong choice is ruled out. In a tie, the lowest-numbered counts as the last.
- A round's par is the prize at that instant, which is from 281 to 999. It's the same whatever was answered. The summary's total of the six, and how your score compares with par, are only tested.

The replay (`replay.stet`):

- The deciding detail is a tube of the real sign that the puddle reflects. It's the clue that ruled out your wrong pick, or else the clue that ruled out the last wrong choice.
- The replay runs past the readable instant, so you can scrub to where any choice is ruled out. It ends at the first taxi after both that instant and your answer. That it has the right time for your answer, and how that compares with the clearest instant, are only tested.
- The instant that's called clearest is the best in the replay, for that detail in that round's water. The detail is at least 75% clear then, unless the replay runs to the last taxi.

Clues, par and the replay all go by one formula for how clear a tube is, and that it matches what you see is only tested. It takes in only the ripples, so now and then a passing taxi shades the tip of a detail that counts as clear.

Double and late presses (`press.stet`), given when each was made and which ones changed the screen:

- No press is ignored while a sign is lit. Nor is one that's half a second or more after the round ran out and after every press that changed the screen.
- At other times, a press is ignored within half a second of the round's running out, and so is a key within half a second of its changing the screen. Which taps are at about the same spot, noticing that the screen has changed, and stopping the press are only tested.

The compiler also checks that these never save anything (`game.stet` and `views/recent_nights.stet`):

- Opening a replay from the recap, watching or scrubbing it, showing a choice's clue, and going back to the summary.
- Showing the recent nights, leaving the list, and opening a night from it.

### Checked as it runs

Besides each deal, the page checks that a link's night and score are in range, and that saved nights are ones that play could have left. Six claims in `game.stet` are checked after every event, but only in tests. The sign is dark while you study, and is noted as lit just when it lights. Past the first screen, the replay or the summary is up just when the round has been scored. The summary, or a replay from its recap, is up just when the night is finished. While a round is unscored, there's no replay, spotlight or list of pars to show.

### Tried for every case

- All 999,999 nights can be dealt, and in each round every tube that tells the choices apart gets at least 85% clear. In the worst rounds that may be only as the last taxi comes: of 120,000 that were timed, half could be decided within 6 seconds, and five took 17 or more. This is `slow/every_night.stet`, which takes two minutes on four cores, so the gate doesn't run it. The gate pins eight rounds, and fails if they change. **Run it again when you change dealing, a design or the water.**
- All the signs of a design are fair beside each other where the water covers them, and are painted within 3% of each other's light, before the shore cuts any off.
- Each version of a detail strays 10 pixels from all that a rival sign could have.

### Only tested, on samples

- That just one choice is the sign in the puddle, in every round of a night and on into the next.
- That the screen shows it so. `site/test/screen.mjs` plays two nights on the built site, as a phone and as a desktop, and picks each answer from a screenshot. It looks for every choice upright and in its colors, and for one choice's details upside down in the water.
- That no window crops or covers the reflection, or distorts a choice. Fourteen sizes are tried, from 280 to 2,560 pixels wide.
- That the puddle and every choice are on the screen together, and so are the puddle, the verdict and the replay's controls. That's tried in 101 windows, down to 320 by 480 and 568 by 300. On a phone under about 700 pixels high, or 340 on its side, you may have to scroll to the choices in a replay.
- That no label on the timeline covers another or a button, that "Out at" covers no tube, and that the summary stays clear of the recap.
- That the rulings agree with a slow model that watches the water tick by tick.
- That the page shows no clue or par before a round is scored, strikes out and spotlights what the rulings say, and comes back from the recap's replays to the same summary and saves.
- That the canvas is dark until the first taxi, and that the dark water and the light on the street give nothing away.
- That the light on a real puddle is within 5% for the choices of a lineup of each design.
- That the water settles, that each taxi stirs it again and never calms it, that the reflection never jumps, and that every fragment gets a lull.
- That a high clarity looks clear, and that the replay freezes at that instant and shows the water that the player saw.
- That the clock counts the time for which the page is showing, at drawn frame rates, and for presses between frames that are far apart (`site/test/slow_frames.mjs`).
- That at every change of screen, a double press by finger, mouse or key leaves the same screen, focus and saves as one press, and that no control moves or leaves the replay of a round that has just run out.
- That those rules go by when you press, on a processor that's slowed up to 6 times (`site/test/slow_presses.mjs`), and for presses that the page hears of seconds late (`site/test/late_presses.mjs`).
- That after a real graphics reset on any screen, or the loss of any one canvas, the pictures, words and saves are those of a game that had none (`site/test/graphics_reset.mjs`).
- That no line can break between a time and its unit (`site/test/line_breaks.mjs`).
- That on the screen, no drawn mix of reloads, links and two tabs lights a sign twice, changes a replay or loses a score.
- That the first result stands in a tab that slept, and that a night can be played with no room or with unreadable saves. `site/test/full_storage.mjs` fills a real browser's storage in the middle of a night, beside 200 others.
- That a night from the list, at any stage, has the same screen and address as its link, and that "Back" returns to the same screen and saves.
- That "Recent nights" fits on the first screen and the summary, and that every line and "Back" can be reached with no figure cut off, down to 320 by 480 and 568 by 300.
- That the answer's place in the row is random.
- The figures and sentences on the page, the keyboard, phones, links, and saved scores, even with two tabs, a tab that slept, or no room.

Nothing checks how the sounds sound. The game needs sight.

## The code

| In site/src | What it has |
|-|-|
| rules/ | Signs, puddles, lineups, the taxis' timetable, the clock, scoring, clues and par, the replay, which presses are ignored, the journal of nights and their scorecards, with their claims |
| signs/ | Eight designs, the shapes that they're bent from, and the dealer |
| water/ | The ripples, which are a formula of place and time, and the Wasm that paints the reflection |
| scene/ | The rest of the 2D canvas: street, taxis, rain and spotlight |
| game.stet, recent.stet, timekeeper.stet, presses.stet, memory.stet, views/ | The page's state, clock, presses and storage, and its markup |

To check it, run `stet prove --thorough` and `stet test --thorough --scripts`. The page's tests and its scripts need Chromium, on the PATH or at CHROME_PATH. To try every night:

    stet build slow/every_night.stet && tmp/every_night

It uses Stet's look, icons and shortcuts, and its dialog for the recent nights. A round's messages aren't dialogs, since a modal would lock the choices that you need to see beside them. It leaves extra/data_table: the recap is six pictures with nothing to sort, and each recent night is one button, in a fixed order, whose figures need no headings.
