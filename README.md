# Read the Puddle

A neon sign hangs just out of view, and its upside-down reflection writhes in a puddle. Pick it from a row of similar signs before the water settles.

    stet run --watch    # serves it at http://127.0.0.1:8080
    stet release        # writes the site to site/dist

It's written in Stet, whose pages are experimental. It needs Node 22.15 or later to build, and has been tried only in Chromium.

## How to play

1. **Study the choices** for as long as you like, and then hail a taxi. The sign lights up as the taxi hits the water.
2. **Click the sign that you see,** or press its number. Lulls drift across the puddle, so you can read a fragment at a time. More taxis come after 3, 7 and 12 seconds, and the one at 18 ends the round.
3. **Watch the replay.** It freezes where the deciding detail was clearest, beside a close-up of when you answered. You can scrub through it.

A night is six signs, with more choices and rougher water as it goes on. At the end you can copy a link that gives a friend the same night. Your best score stays in your browser.

The brief left three things open:

- **The prize** falls from 1,000 to 281, by the calmest that the water has been so far. A fresh taxi holds it, and doesn't raise it, or you could read the sign in a lull and cash in after the next splash.
- **The deciding detail** is a tube of the real sign that your pick lacks. If you were right, or didn't answer, it's one that the most similar choice lacks.
- **The replay** covers the round up to the first taxi after your answer, and further if the detail hadn't yet been 75% clear. So its clearest instant may come before or after your answer.

## The rules, and how they're kept

### Proved

No lineup can exist that breaks these (`site/src/rules/lineup.stet`):

- Exactly one choice is the hanging sign, and it's the only one that's marked right.
- Each choice has a whole tube that any other one lacks.
- A tube that isn't in every choice lies wholly within what the calm puddle reflects, out to the edge of its glass.
- All the choices have the same colors, and none has over 2% more glow than another. Glow is the tubes' length times their brightness.

The dealer proposes signs, and these rules are checked on every deal. That it always finds enough signs that pass is only tested. So is measuring a tube's glow, and finding the pixels where it's reflected.

These are proved too (`traffic.stet`, `night.stet` and `replay.stet`):

- Waiting never raises the prize, and it's lower once the water is half a percent calmer than it had been.
- The latest right answer earns more than a blind guess does on average.
- A right answer earns the prize, and any other earns nothing. No round is skipped or scored twice.
- The deciding detail is in the real sign and under water, and is missing from a wrong pick.
- No instant of the replay has a higher clarity than the one that's called clearest. Working out the clarity is only tested.

### Only tested

- That tubes which differ also look different, and that the light that's painted on the water is within 5% for the choices of a sample lineup of each design.
- That the canvas shows the hanging sign, upside down. One test picks the answer from the pixels alone.
- That the water settles, that each taxi stirs it again, and that every fragment gets a lull.
- That a high clarity looks clear, and that the replay freezes at that instant and shows the water that the player saw.
- That the answer's place in the row is random.
- The figures and sentences on the page, the keyboard, phones, saved scores and links.

Nothing checks how the sounds sound. The game needs sight, and a challenge link's score is taken on trust.

## The code

| In site/src | What it has |
|-|-|
| rules/ | Signs, puddles, lineups, the taxis' timetable, scoring and the replay, with their claims |
| signs/ | Eight designs, the shapes that they're bent from, and the dealer |
| water/ | The ripples, which are a formula of place and time, and the Wasm that paints the reflection |
| scene/ | The rest of the 2D canvas: street, taxis, rain and spotlight |
| game.stet, views/ | The page's state and clock, and its markup |

To check it, run `stet prove --thorough` and `stet test --thorough --scripts`. The page's tests need Chromium.

It uses Stet's look, icons and shortcuts. It leaves extra/data_table, since the recap is six pictures with nothing to sort, and widgets/dialog, since a modal would lock the choices that you need to see beside each message.
