# Pour Until It Sings

This is a game for the ear. You tune eight singing wineglasses by pouring water into them, each against the last, and then hear a melody played on the set that you made. It's a web page that synthesizes all of its sound.

It's written in Stet, whose pages are experimental, and it has been tried only in Chromium. Nobody has yet judged the sound by ear.

## Start it

You need Stet and Node 22.15. This command serves the page at http://127.0.0.1:8080:

    stet run --watch

To see a finished set, open the link below. It shows "Fit for a candlelit salon" and "657 of 800 points", and **Play this set** plays a tune on it.

    http://127.0.0.1:8080/?set=a8400-72500_8400-70000_8400-68000_8400-70000_8400-77500_8400-70000_8400-69000_8400-70000z

These are the other commands that you'll want:

    stet test --scripts    # runs the tests, which also need Chromium 140
    stet prove             # checks the proofs
    stet release           # writes the site to site/dist

## Play it

Turn your sound on, and press **Start tuning**, or **Show me how** to watch a pour first. Two glasses sing together, and throb because they're out of tune. Hold the button, or Space, to pour, and let go when the throb slows to a stop. Use **Ease** to creep up on the note. A knot of light between the glasses goes still along with the throb, and **Ears only** hides it.

After eight glasses, a tune plays on them, and a chart shows where the tuning drifted. You can play the glasses by clicking or with the keys 1 to 8, choose another tune, hear a perfect set, or copy a link for a friend.

## The rules

### The glasses

- The glasses make a major scale in just intonation. They're tuned by octave, fifths, fourths and thirds, in the order Do, High Do, Fa, La, Mi, Ti, Sol, Re. The first is tuned to the maker's glass, and each then becomes the next one's *reference*.
- The throb is real. Each glass sounds its note and the one harmonic that it shares with the other, and those two interfere.
- A glass comes true after a random 5.5 to 14.5 seconds of pouring. Its dry pitch is picked to suit its real reference, so that no earlier mistake puts a true pour out of reach.

### Pouring

- Each glass gets one pour, which has no time limit. Its presses are timed to the nearest millisecond.
- The jug takes 0.4 seconds to tip. A shorter press spills nothing, and isn't the glass's pour.
- A held pour goes on until whatever began it lets go, wherever it is by then, and that presses nothing else. No other finger, pen, button or key ends it, and the browser's menu stays shut meanwhile.
- **Tap to pour** is for someone who can't hold a button. One press starts the pour and any other stops it, by mouse, touch, Space, Enter or a screen reader's click. Each counts as it goes down, and the time between them pours just what a hold would. The switch can't change during a pour.
- While a glass is dry, Space pours wherever the focus is, so use Enter on the top bar. It pours even with Ctrl, Alt or Meta down, which is a limit where such keys change the keyboard's layout.
- Leaving the window or reloading spends a pour, and the result says that you left. So does a phone that takes a holding finger away from the page, as for a call.

### Easing

- Every pour starts uneased. A player can ease it and restore it as often as they like, for no points.
- Once the jug has tipped, eased time counts at a fifth, and only the total is rounded down to a millisecond. A switch counts from when it's made, however slowly the screen draws.
- A press on **Ease** switches it once, as it goes down, by mouse, second finger or bare click. So does **E**. Both work in either way of pouring, and leave the focus on the pour button. Outside a pour, Ease is disabled.
- E means any key that types E, in either case. It also means the key that's E on a US keyboard, when that types a letter or vowel sign that isn't Latin. No other key eases, and nor does E as a repeat, or with Ctrl, Alt or Meta.
- A mouse, pen or finger that's holding the jug eases by sliding onto Ease, and restores by sliding back onto the pour button. Only arriving counts, so moving about on a button or sliding elsewhere changes nothing. A pointer that hovers, or that tapped to pour, isn't holding the jug.
- Water that's been seen and heard stays, which is a limit on a very busy page. If it draws a frame before it hears of an earlier switch, the level waits for the eased pour to catch up, and a pour that ends meanwhile keeps the extra. Letting go has the same limit, which easing shrinks to a fifth. With every frame slowed to 150 ms, switches still counted exactly, but letting go that was heard late cost up to 1.3 cents.

### Scoring

- A glass's *slip* is how far its own pour missed. Its *drift* is how far it ended up from the pure scale. Both are shown in cents, cut to tenths, so the table's sums can look a tenth out.
- A pour is worth 100 points, less one for each quarter of a cent of slip. The score makes no allowance for late sound, so the first screen warns that wireless headphones can lag.
- A score counts toward your best as soon as the eighth pour ends. Neither a set of 0 points nor a friend's is ever a best.

### Show me how

- The lesson pours a spare glass, eases after 11 seconds, and is true at 16. It always opens at the unison.
- **Hear a third** does the same for La against a pure Fa, whose throb is a faint, high shimmer. **Again** repeats the example that's showing, and **Hear a unison** goes back.

### Concert pitch

- The maker's glass sings at 384 Hz. With **Concert pitch** on it sings at 264 Hz, so a true La is a tuning fork's 440 Hz. The same pours earn the same points and show the same cents at either pitch, and there's one best score.
- At concert pitch a given slip throbs about two thirds as fast. The unison throbs at 264 Hz itself, where a phone's own speaker may be faint.
- The switch sits under the buttons of the first screen and the last, even on a friend's set, and Space or Enter works it. It sets the pitch of the first screen's glasses, of the lesson and of the next set.
- A set keeps the pitch that it was started at, through any switch, other tab, reload or link. A link never changes the friend's switch. The perfect set takes the pitch of the set that it's compared with.

### When the sound stops

- A browser may stop the sound for a call, or hold it back after a reload. Sound that hasn't started after half a second counts as stopped, and **Mute** doesn't.
- While it's stopped, a dry glass waits behind **Hear the glasses**. That press pours nothing, however it's made. The pour button returns when the sound does, or on that press, so a device whose sound never comes can play, at one more press for each glass.
- Any press brings the sound back. Meanwhile a running pour goes on, and so does a tune, which skips the notes that it misses.

### Links

- A link holds a finished set. Its code runs from `a` to `z`, or from `c` at concert pitch, and is refused if its end is lost.
- A link without those letters opens too, at 384 Hz, but a cut in its last number can't be seen. Any link that's changed in the middle can open as another set.
- Opening a link leaves your own set alone, and a broken link shows it. If you have one, a friend's set offers **Back to your set** in place of Tune your own, which returns to it as a reload would.

### What the browser keeps

- The browser keeps the best score, and the switches Ears only, Tap to pour and Concert pitch, which are off at first. The score has the plain name `best-score`, so another page at the same origin could overwrite it.
- Each tab keeps its own set, from when its first dry glass is on the bench. A reload returns to the bench or the last screen, with the same glasses and any result that was showing. No tune starts by itself. A kept set that names no pitch is at 384 Hz.
- **Start over** and **Tune a new set** drop the kept set. Start over asks first once a glass is tuned.
- A new tab starts afresh, and a closed one loses its set unless the browser reopens it with its storage. A copied tab gets a copy, so each can pour the glass that was waiting. A crashed tab may have an earlier moment of its set, or nothing.
- If what was kept is damaged, the page opens at the first screen. If nothing can be kept, the game still plays, and a reload starts afresh.

### How it looks

- The jug's water and the stream have their glass's color, and the finger rubs only the side of the rim that's away from them. The advice never tells how near a glass is to true.
- In an eased pour the jug tips back, and the heading reads "Easing…". The stream has half its width and amplitude, since a fifth would seem gone.
- Nothing moves under the player's hand when a pour starts, and the controls fit a small phone, either way up. Concert pitch may have to be scrolled to there.
- Notices hang in one column under the top bar, where each can be read and dismissed, and scroll if there are too many. From 320 by 568 up, and at 740 by 360, none covers or moves a button of the bench or the top bar. On a phone they cover the heading, or the glasses if it's on its side.
- Down to 195 pixels wide, and with text up to 200% at 390, every button can be reached, by scrolling or dismissing a notice if need be. The top bar then wraps and Ease goes under the pour button, so that their buttons show their whole words.

## What's proved

The proofs are about the game's own numbers: time, water, pitch and points. **What joins those numbers to the player is only tested:** that each press counts once and at the right moment, that no pour starts unheard, that the page pours by the time that it counts, what it shows, and the sound itself, including turning a pitch into hertz.

- **More water always lowers the pitch,** in every shape of glass. A longer plain hold always pours more, from when the jug has tipped until the glass is full (glass.stet, jug.stet). How fast the pitch falls is only tested.
- **Easing only slows the water.** An eased pour never has more than a plain hold of the same length, never loses any, and doesn't stop before the glass is full. After the tipping, eased time counts at a fifth and other time in full, with nothing gained or lost in switching, and only the total rounded (pace.stet). That every pour starts uneased is only tested.
- **Water can't be taken out, and each glass gets exactly one pour.** Within a set, the glass under the jug is never drained or swapped, and a finished glass has water in it and never changes (glass_set.stet). It's only tested that letting go or a second press ends the pour, and that the page keeps to one set for a whole game. A copied tab is left out.
- **The page adds water in only two places:** where it follows a pour, and where it makes a set from a list of pours, as for a link or a reload (app.stet). A new way of adding water, written in glass_set.stet, would get past this proof.
- **Errors travel.** Each glass's reference is the real pitch of the one before, so its drift is the sum of all the slips so far (glass_set.stet).
- **No mistake is charged twice,** since a pour is scored against its own reference. Stopping nearer to true, on the same side, never earns less, and some length of hold always earns all 100 (glass.stet, glass_set.stet).
- **Concert pitch changes no result.** The same water in the same glasses gives the same points, slips and drifts, and a set never changes which maker's glass it has (glass_set.stet). It's only tested that a new set follows the switch, and that the maker's glass sings at 384 or 264 Hz.
- **A note is asked for at the pitch that was poured for it,** measured from its set's maker's glass, in a tune or by touch. A finished set has a glass for every note (tunes.stet, speaker.stet, app.stet). It's only tested that the closing tune is played on your set, and that a tune or a key picks the right notes.
- **A link's code reads back as the very same glasses** at the same pitch, and is refused if it has lost its end (set_code.stet). Putting the code in a link, taking it out, and opening one that has no letters are only tested. The proof leaves out a link that's changed in the middle, and one without letters that's cut short.
- **A kept set reads back as the very same glasses** at the same pitch, with the same dry one waiting. A glass that was being poured comes back finished, with all of its water (place.stet). It's only tested that the page keeps each change, reads it after a reload, and notices damage.
- **No link or kept set crashes the code that reads it,** or gives a set that breaks these proved rules, however it's damaged or made up (set_code.stet, place.stet). One that's made up with care still opens, so it doesn't show that anyone poured it.
- **No two glasses have the same shape,** and eight true intervals arrive at the scale's pure pitches (glass.stet, scale.stet). It's only tested that the shapes are drawn differently, and that those pitches are the just ratios.

None of these relies on a check at run time. The code for easing, a glass and a set is also proved never to crash. The screens and the sound aren't.

## What's only tested

The page tests are the `.tests` files in site/src. They read back what each screen shows and asks to have sounded, by mouse, key and touch, and through reloads, damaged storage and small windows. Several compare the page with a plain model on random input: game.tests plays whole games, hearing.tests stops and restores the sound, and easing.tests and tapping.tests match their pours with plain holds.

The scripts in test/ play the built page in Chromium. Those about sound measure the samples that it sends to the speakers.

| Script | What it checks |
|-|-|
| duets.mjs | In all eight duets the reference holds its pitch, the new glass falls and rests at the pitch that's scored, and the throb has the right rate and depth. What's heard on letting go is what's scored, to a quarter of a cent. That's measured in the trickle, and leaves out a real device's delay. |
| throb.mjs | The throb stands out from the water, slows, and is then still, without the two glasses canceling. |
| tunes.mjs | Every note of all three tunes is within a cent of what its glass sang on the bench, and no tune clips. |
| easing.mjs | An eased glass falls at a fifth of the rate, with no jump. Each way of easing counts once, from when it was made, and only the right keys ease. |
| holding.mjs | Only the hand that holds the jug ends its pour, and the browser's menu is shut just during a pour. |
| tapping.mjs | Each press counts once, and no slow or double tap sets off the next button. Made-up events stand in for a screen reader. |
| interruptions.mjs | Leaving the window or lifting the left button ends a pour. Mute works before the first sound, and a link that can't be copied is shown. |
| no_audio.mjs | A browser with no Web Audio plays with no wait and no error. |
| stream.mjs | The stream has its water's color, and the finger never crosses it. |
| notices.mjs, zoom.mjs | Every notice and button can be reached, in windows and text of many sizes. |
| listen.mjs | The page sounds in real time, and falls silent when it should. |
| suspended.mjs | Any press brings stopped sound back, what was missed doesn't sound late, and a dry glass waits. The script stands in for a phone's refusal to resume. |
| reload.mjs | After a reload both glasses sing before any water runs. Neither a reload nor Back gives a glass a second pour. |

duets_concert.mjs and throb_concert.mjs repeat the first two at concert pitch, and the others play only at 384 Hz. All but the last three in the table move the page's clock themselves, so a busy machine doesn't change what they measure. Each of those plays one fixed draw of glasses.

## The code

The page is in site/src, and starts at app.stet.

- **The rules** have no vars or views. They are scale, jug, pace, hold, glass, glass_set, tunes, set_code and place.
- **The state** is split by subject. game has the screen and any friend's set, and tuning has the player's own set and the pour. hearing has the wait for sound, recital the tunes, settings the switches and best the best score. cupboard picks each glass, and keeping saves the set in its tab.
- **Presses** on the bench are read by bench_input. stray_presses keeps one that was meant for the last button from setting off the next, and says which guard covers what.
- **The sound** goes through the port in speaker. web_speaker provides it, and synth builds the sounds.
- **The screens** are welcome, lesson, bench and finale. They use top_bar, notice_board, pitch_switch, report, sharing and wording.
- **The drawings** are outline, glassware, shelf, stage, hands, knot and drift_chart.

The page tests share helpers.tests. The scripts share test/support, where hands.mjs sends pointers and keys, player.mjs plays the game, recorder.mjs records on a clock of its own, and live_sound.mjs listens in real time. The tests' models and tables of harmonics repeat the rules on purpose, so keep them apart from the code that they check.

The page uses Stet's look, icons, dialog, toasts, notices and data_table. It leaves out widgets/shortcuts, which runs a command when a key goes down, since a pour also needs to know when the key comes up.
