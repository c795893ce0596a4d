# Pour Until It Sings

Tune eight singing wineglasses by ear, each against the last, then hear a melody played on the set that you made. The page synthesizes all of its sound. It's written in Stet, whose pages are experimental, and it has been tried only in Chromium.

    stet run --watch       # serves it, and prints its address
    stet test --scripts    # the tests, which need Node 22.15 and Chromium
    stet prove             # the proofs
    stet release           # writes the site to site/dist

## How to play

Turn your sound on. Two glasses sing together, and throb because they're out of tune. **Hold the button, or Space, to pour,** and let go when the throb slows to a stop. **Show me how** pours a spare glass for you first. A knot of light between the glasses goes still along with the throb, and **Ears only** hides it.

After eight glasses, a tune plays on them, and a chart shows where the tuning drifted. You can play the glasses by clicking or with the keys 1 to 8, choose another tune, hear a perfect set for comparison, or copy a link that lets a friend play yours.

## Choices that the brief left open

- The glasses make a major scale in just intonation. They're tuned by octave, fifths, fourths and thirds, in the order Do, High Do, Fa, La, Mi, Ti, Sol, Re. The first is tuned to a maker's glass of 384 Hz.
- The throb isn't an effect. Each glass sounds its note and the one harmonic that it shares with the other, and those two interfere.
- A glass's dry pitch is picked when its turn comes, to suit its real reference. With fixed glasses, earlier mistakes could put a true pour out of reach. A glass comes true after a random 5.5 to 14.5 seconds.
- A pour is worth 100 points, less one for each quarter of a cent that it's off. Cents are shown cut to tenths, so the table's sums can look a tenth out.
- The jug takes 0.4 seconds to tip. A shorter press spills nothing, and isn't the glass's pour. Leaving the window ends a pour where it is.
- The browser keeps your best score and Ears only. A reload drops the set that you're tuning, or have just finished.

## The rules, and how they're checked

These are proved of the game's model, where pitches are whole thousandths of a cent.

| Rule | Where |
|-|-|
| More water always lowers the pitch, in every shape of glass. Holding longer always pours more, from when the jug has tipped until the glass is full. | glass.stet, jug.stet |
| Water can't be taken out, and each glass gets exactly one pour. Every finished glass has water in it, and no step of the game changes one. | glass_set.stet |
| Each glass's reference is the real pitch of the one before, so its drift is the sum of all the slips so far. | glass_set.stet |
| A pour is scored against that reference. The same pour earns the same points whatever went before, and some length of hold always earns all 100. | glass.stet |
| The pitch that's looked up for a note of a tune is that of the glass that was poured for it, and a full set has every note. | tunes.stet |
| The eight glasses have different shapes, and eight true intervals arrive at the scale's pure pitches. | glass.stet, scale.stet |

The rest is only tested:

- That those pitches are the just ratios, and turning them into hertz.
- That the page feeds the model the right presses, by mouse, key and touch, and through interruptions.
- That the closing tune is played on your set, and what the captions, the chart and the table show.
- Links, the best score, and fitting a phone.
- The sound. test/listen.mjs plays the built page, and measures the frequencies that it sends to the speakers for three duets and one note of a set. It also checks that a tune doesn't clip. Nobody has yet judged the sound by ear.

The dialog that shows a link when the browser won't copy it has no test.

## The code

It's all in site/src.

- **Rules:** scale, jug, glass, glass_set, tunes and set_code.
- **State:** game and recital, and cupboard, which picks each glass.
- **Sound:** speaker is the port, web_speaker provides it, and synth builds the sounds.
- **Screens:** welcome, lesson, bench and finale, with top_bar, report, sharing and wording.
- **Drawings:** outline, glassware, shelf, stage, hands, knot and drift_chart.

It uses Stet's look, icons, dialog, toasts and data_table. It leaves out widgets/shortcuts, which runs a command when a key goes down, since a pour also needs to know when the key comes up.
