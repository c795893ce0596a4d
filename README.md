# Pour Until It Sings

Tune eight singing wineglasses by ear, each against the last, then hear a melody played on the set that you made. The page synthesizes all of its sound. It's written in Stet, whose pages are experimental, and it has been tried only in Chromium.

    stet run --watch       # serves it, and prints its address
    stet test --scripts    # the tests, which need Node 22.15 and Chromium 140
    stet prove             # the proofs
    stet release           # writes the site to site/dist

## How to play

Turn your sound on. Two glasses sing together, and throb because they're out of tune. **Hold the button, or Space, to pour,** and let go when the throb slows to a stop. **Ease** the stream to creep up on the note. **Show me how** pours a spare glass for you first. A knot of light between the glasses goes still along with the throb, and **Ears only** hides it. With **Tap to pour** on, press once to start and again to stop. Turn on **Concert pitch** to make a set that you can check against a tuning fork.

After eight glasses, a tune plays on them, and a chart shows where the tuning drifted. You can play the glasses by clicking or with the keys 1 to 8, choose another tune, hear a perfect set for comparison, or copy a link that lets a friend play yours.

## Pouring and scoring

- **Tap to pour** is for someone who can't hold a button. One press starts the pour and the next stops it, by mouse, touch, Space, Enter or a screen reader's click, in any mix. A press counts as it goes down, and the time between the two pours just what a hold would. The switch is off at first, and can't change during a pour. While a glass is dry, Space pours wherever the focus is, so use Enter on the top bar.
- Space pours even with Ctrl, Alt or Meta down. That's a limit where such keys change the keyboard's layout.
- A held pour goes on until whatever began it lets go. No other finger, pen, button or key ends it, and the browser's menu stays shut meanwhile. With Tap to pour on, any press still stops it.
- Leaving the window spends the pour, in either way of pouring, and the result says that you left. So it does when a phone takes a holding finger away from the page, as for a call.
- The score measures the glass as it really is, and makes no allowance for late sound. The first screen warns that wireless headphones can lag.
- A score counts toward your best as soon as the eighth pour ends. Neither a set of 0 points nor a friend's is ever a best.
- The best score is kept under the plain name `best-score`. That's a limit too, since another page at the same origin could overwrite it.

## When the sound stops

- When the browser stops the sound, as a phone does for a call, a dry glass waits behind **Hear the glasses**. That press pours nothing, however it's made, and with Tap to pour too.
- The pour button returns as soon as the sound does. It also returns on that press, so a device with no sound can play, at one more press for each glass.
- While the sound works there's no extra press, and Mute doesn't count as stopped sound. Sound that hasn't started after half a second does. A pour that's already running goes on.

## Easing

- A player can ease the stream and restore it as often as they like, for no points. Every pour starts uneased, and has no time limit.
- A pour gives what a plain hold would, with eased time after the jug's 0.4 seconds of tipping counted at a fifth. That's rounded down to a millisecond once, on the total. A switch counts from when it's made, however slowly the screen draws.
- Water that's been seen and heard stays, which is a limit on a very busy page. If it draws a frame before it hears of an earlier switch, the level waits for the eased pour to catch up, and a pour that ends within that wait keeps the extra. Letting go has the same limit, and easing shrinks it to a fifth. With every frame slowed to 150 ms, switches still counted exactly, but letting go that was heard late cost up to 1.3 cents.
- A press on **Ease** switches it once, as it goes down, by mouse, second finger or bare click. So does **E**, in either case, but not its repeats. Both work with Tap to pour, and leave the focus on the pour button. Outside a pour, Ease is disabled.
- Any key that types E eases. So does the key that's E on a US keyboard, when it types a letter of another alphabet than the Latin one, in either case. A vowel sign, as in Hindi, counts as a letter. No other key eases.
- A mouse or finger that's holding the jug eases by sliding onto Ease, and restores by sliding back onto the pour button. Sliding elsewhere, or hovering, changes nothing. Letting go anywhere ends the pour, and presses nothing else.
- Eased, the jug tips back, the stream looks and sounds thinner, and the heading reads "Easing…". The stream has its glass's color, and the finger keeps clear of it. The advice never tells how near a glass is to true.
- Nothing moves under the player's hand when a pour starts, and the controls fit a small phone, either way up.
- Show me how eases after 11 seconds of pouring, and is true at 16. **Hear a third** does the same for La against a pure Fa, whose throb is a faint, high shimmer. **Again** repeats the example that's showing, and **Hear a unison** goes back.

## Concert pitch

- The maker's glass sings at 384 Hz. With **Concert pitch** on it sings at 264 Hz, so a true La is 440 Hz. The same pours earn the same points and show the same cents at either pitch, and there's one best score.
- It's one switch, on the first screen and the last. It's off at first, and the browser remembers it.
- The switch sets the pitch of the first screen's glasses, of Show me how, and of the next set that's started.
- **A set keeps the pitch that it was started at,** since its tune has to use the pitches that were really made. The switch doesn't move it, whether it's pressed on the last screen or in another tab. Nor does a reload.
- A link carries its set's pitch, and neither follows nor changes the friend's switch. Links and kept sets from before there was a switch are at 384 Hz.
- Play a perfect set uses the pitch of the set that it's compared with.

## A set outlasts a reload

- A reload returns to the bench or the last screen, with the same glasses and any result that was showing. During a pour, it counts as leaving the page.
- Both glasses sing again before any water runs. If the browser needs a press first, the page shows **Hear the glasses**, which pours nothing. No tune starts by itself.
- Start over and Tune a new set drop the kept set, and Start over asks first once a glass is tuned. Opening a friend's link doesn't drop it, and a broken link shows it.
- If there's a kept set, a friend's offers **Back to your set** in place of Tune your own. That returns to it as a reload would.
- A set belongs to its tab, and a new tab starts afresh. That has limits:
  - **A closed tab** loses its set, unless the browser reopens the tab with its storage.
  - **A copied tab** gets a copy of the set. The two then go their own ways, so each can pour the glass that was waiting.
  - **A crashed tab** has whatever the browser had saved, which may be an earlier moment of the set, or nothing.
- If what was kept is damaged, the page opens at the first screen. If nothing can be kept, the game still plays, and a reload starts afresh.

## Notices and zoom

- From 320 by 568 up, and at 740 by 360, no notice covers a button of the bench or the top bar, and none of those moves when a notice comes or goes.
- Notices hang in one column under the top bar, where each can be read and dismissed. On a phone they cover the heading, or the glasses if it's on its side. Too many to fit scroll.
- Down to 195 pixels wide, and with text up to 200% at 390, every button on every screen can be reached, by scrolling if need be. The top bar's buttons and the bench's show their whole words. The top bar then wraps, and Ease goes under the pour button. A notice there may have to be dismissed to reach what's under it.

## Choices that the brief left open

- The glasses make a major scale in just intonation. They're tuned by octave, fifths, fourths and thirds, in the order Do, High Do, Fa, La, Mi, Ti, Sol, Re. The first is tuned to the maker's glass.
- The throb isn't an effect. Each glass sounds its note and the one harmonic that it shares with the other, and those two interfere.
- A glass's dry pitch is picked when its turn comes, to suit its real reference. With fixed glasses, earlier mistakes could put a true pour out of reach. A glass comes true after a random 5.5 to 14.5 seconds.
- A pour is worth 100 points, less one for each quarter of a cent that it's off. Cents are shown cut to tenths, so the table's sums can look a tenth out.
- The jug takes 0.4 seconds to tip. A shorter press spills nothing, and isn't the glass's pour.
- A pour's presses are timed to the nearest millisecond, as they were before easing.
- Only arriving on a button counts as a slide, so moving about on one doesn't undo E or a second finger. With Tap to pour nothing is holding the jug, so sliding eases nothing. Nor does E with Ctrl, Alt or Meta, which is left to the browser.
- An eased stream is half as wide and has half the amplitude, since a fifth would seem gone. The jug's water has the glass's color too, and the finger rubs only the side of the rim that's away from the jug.
- Show me how always opens at the unison. A set counts as kept from when its first dry glass is on the bench.
- Concert pitch sits under each screen's buttons, so that it pushes none of them down. A friend's set shows it too. Enter works it, as well as Space.
- At concert pitch the glasses come down whole, so a given slip throbs about two thirds as fast. The unison throbs at 264 Hz itself, where a phone's own speaker may be faint.
- The browser keeps your best score, Ears only, Tap to pour and Concert pitch.
- If the browser suspends the sound, as a phone does for a call, any press brings it back. A tune goes on meanwhile, and the notes that it misses are skipped.
- A link's code runs from `a` to `z`, or from `c` at concert pitch, and is refused if its end is lost. An older link without those letters still opens, but a cut in its last number can't be seen.

## The rules, and how they're checked

### Proved

The proofs are about the game's own numbers: time, water, pitch and points. **What joins those numbers to the player is only tested:** that each press counts once and at the right moment, that no pour starts unheard, that the page pours by the time that it counts, what it shows, and the sound itself, including turning a pitch into hertz.

A glass's *slip* is how far its own pour missed. Its *drift* is how far it ended up from the pure scale.

| What's proved | Where | What's only tested, or left out |
|-|-|-|
| More water always lowers the pitch, in every shape of glass. A longer plain hold always pours more, from when the jug has tipped until the glass is full. | glass.stet, jug.stet | How fast the pitch falls. |
| Easing only slows the water. An eased pour never has more than a plain hold of the same length, and never loses any. Nor does easing stop the water before the glass is full. | pace.stet | That every pour starts uneased. |
| Once the jug has tipped, eased time counts at a fifth and other time counts in full. Switching gains and loses nothing, and only the total is rounded down. | pace.stet | |
| Water can't be taken out, and each glass gets exactly one pour. Within a set, the glass under the jug is never drained or swapped, and a finished glass has water in it and never changes. | glass_set.stet | That letting go or a second press ends the pour, and that the page keeps to one set for a whole game. A copied tab has its own copy of the set, and so its own pour. |
| The page adds water in only two places: where it follows a pour, and where it makes a set from a list of pours, as for a link or a reload. | app.stet | A new way of adding water, written in glass_set.stet, would get past this proof. |
| Each glass's reference is the real pitch of the one before, so its drift is the sum of all the slips so far. | glass_set.stet | |
| A pour is scored against its own reference, so no earlier mistake is charged again. Stopping nearer to true, on the same side, never earns less, and some length of hold always earns all 100. | glass.stet, glass_set.stet | |
| The same water in the same glasses gives the same points, slips and drifts, with Concert pitch on or off. A set never changes which maker's glass it has. | glass_set.stet | That a new set follows the switch, and that the maker's glass sings at 384 or 264 Hz. |
| To play a note on a set, in a tune or by touch, the page asks for the pitch that was poured for that note, measured from that set's maker's glass. A finished set has a glass for every note. | tunes.stet, speaker.stet, app.stet | That the closing tune is played on your set, and that a tune or a key picks the right notes. |
| The code in a link reads back as the very same glasses at the same pitch, and is refused if it has lost its end. | set_code.stet | Putting the code in the link and taking it out, and that older links open. A link that's changed in the middle can open as another set, and so can an older one that's cut short. |
| A set that's kept for a reload reads back as the very same glasses at the same pitch, with the same dry one waiting. A glass that was being poured comes back finished, with all of its water. | place.stet | That the page keeps each change and reads it after a reload, and that damage is noticed. |
| No link or kept set, however it's damaged or made up, crashes the code that reads it, or gives a set that breaks these rules. | set_code.stet, place.stet | One that's made up with care still opens, so it doesn't show that anyone poured it. |
| No two glasses have the same shape, and eight true intervals arrive at the scale's pure pitches. | glass.stet, scale.stet | That the shapes are drawn differently, and that those pitches are the just ratios. |

None of these relies on a check at run time. The code for easing, a glass and a set is also proved never to crash. The screens and the sound aren't.

### Tested, in the real sound

The scripts in test/ play the built page in Chromium, and measure the samples that it sends to the speakers.

| Rule | Script |
|-|-|
| In all eight duets, the reference holds the pitch of the glass before. The new glass falls all through its pour, and rests at the pitch that's scored. Nothing else sounds then but the harmonics that throb. | duets.mjs |
| What's heard at the moment of letting go is what's scored, to a quarter of a cent. That's measured in the trickle, and leaves out the delay of a real device. | duets.mjs |
| The throb can be heard. It's over half as deep as it could be, at the rate that the slip calls for, and it stands out from the water. | duets.mjs, throb.mjs |
| The throb slows as each interval comes true, and is then still, without the two glasses canceling. | throb.mjs |
| An eased glass falls at a fifth of the rate, with no jump at the switch, and its water is quieter but still there. A bare click switches Ease once, and a key or a slide that's heard late counts from when it was made. Only the right keys ease, with letters of eleven alphabets besides the Latin one. | easing.mjs |
| In all eight glasses the stream has the water's color, and the finger never crosses it. This one looks, and doesn't listen. | stream.mjs |
| Every note of all three tunes is within a cent of what its glass sang on the bench, and no tune clips. | tunes.mjs |
| Leaving the window ends a pour where it is, eased or not, and so does lifting the left mouse button while another is down. Mute works before the first sound, and a link that can't be copied is shown. | interruptions.mjs |
| With Tap to pour on, each press counts once, including a click that comes alone. Neither a slow tap nor a double one sets off the next button. Made-up events stand in for a screen reader. | tapping.mjs |
| Whether a mouse, a pen, a finger, Space or Enter holds the jug, no other hand, button or key ends the pour, and letting go does. | holding.mjs |
| With every notice showing, in windows of ten sizes, each can be read and dismissed, and none covers or moves a button of the bench or the top bar. This one only looks. | notices.mjs |
| Zoomed in, or with large text, every button on every screen is in reach, and holds its words. This one only looks too. | zoom.mjs |
| The page sounds in real time too, falls silent when it should, and comes back after the browser suspends its audio. | listen.mjs |
| Any press brings suspended sound back, on every screen, and what was missed doesn't sound late. Meanwhile a dry glass waits, and the press on Hear the glasses pours nothing. The script stands in for a phone's refusal to resume. | suspended.mjs |
| After a reload, the press that Chromium needs pours nothing, and both glasses then sing. A reload ends a pour, and going Back to an older page gives no glass a second one. | reload.mjs |

duets_concert.mjs and throb_concert.mjs make the checks of duets.mjs and throb.mjs at concert pitch. The other scripts play only at 384 Hz.

All but the last three move the page's clock themselves, and have Chromium render the sound in step, so a busy machine doesn't change what they measure. Each plays one fixed draw of glasses. Nobody has yet judged the sound by ear.

### Tested, on the page

- That the page feeds the model the right presses, by mouse, key and touch, and through interruptions. game.tests also plays whole games of random presses, slides and reloads, in both ways of pouring.
- That tapping and holding give the same glass for the same time, and that an eased pour gives the very glass of a shorter plain one.
- Easing by key, mouse, second finger and slide, and that neither button moves when a pour starts.
- That a dry glass takes no water before the chance to hear it, in random games where the sound stops and comes back.
- That the bench can be played while a notice shows.
- Both of the lesson's examples, and Back to your set.
- The Concert pitch switch, and the first screen, the lesson, the knot and the perfect set at either pitch. That neither the switch, another tab nor a friend's link moves a set's pitch.
- That a reload at each step of a game changes nothing that's shown or sung, and what happens when storage is damaged or full.
- That Space and Enter press the bench's buttons as a click does, except where Space pours, and that a double tap sets nothing off on the next screen.
- That the closing tune is played on your set, whole and in time.
- What the captions, the chart and the table show.
- Links, the best score, and fitting a phone.

## The code

It's all in site/src.

- **Rules:** scale, jug, pace, glass, glass_set, tunes, set_code and place.
- **State:** game and recital, cupboard, which picks each glass, and keeping, which saves the set in its tab.
- **Sound:** speaker is the port, web_speaker provides it, and synth builds the sounds.
- **Screens:** welcome, lesson, bench and finale, with top_bar, notice_board, pitch_switch, report, sharing and wording.
- **Drawings:** outline, glassware, shelf, stage, hands, knot and drift_chart.

It uses Stet's look, icons, dialog, toasts, notices and data_table. It leaves out widgets/shortcuts, which runs a command when a key goes down, since a pour also needs to know when the key comes up.
