# Reviews

## 2027-01-09, at 4af1a4b

**No bug found.**

### What I tried

I read the code, and played the released page in headless Chromium with key, mouse and touch events. I read the pitches off its oscillators. I didn't listen, or use a real phone or a screen reader.

- The ticket's pours, its lesson rates and both of its sets of pitches. Each gave the ticket's figures.
- Holds of 399 ms, 402 ms and 21 s, and easing before the jug had tipped.
- Concert pitch switched on the last screen, on a friend's set and in another tab, and after a reload and Back. No set changed its pitch.
- A second click or tap soon after Next glass, at four gaps, in both ways of pouring.
- A friend's link over a kept set, then Back to your set, Start over, Back and Forward.
- Seventeen odd links, the sharpest and flattest sets that 8.4-second glasses allow, and all eight keys over a tune, which didn't clip.
- Full storage and blocked storage, and screens from 320 by 568 up.
- About 4,500 random presses, slides and reloads, with two fingers or a mouse beside the keys. Nothing threw an error, no hold stuck, no water was lost, and no finished glass changed.

### For the owner to decide

None of these breaks a stated rule, but each could bother a player.

1. **On a phone, a notice can cover the pour button and Ease.** At 320 by 568, press Copy a link and then Tune a new set. "Link copied" hides both buttons for the rest of its five seconds, and a hold there pours nothing. A broken link's warning does the same over a kept set. With storage blocked, pressing Tap to pour raises "Your changes couldn't be saved on this device.", which still covered most of both after 20 seconds, until it was dismissed. No pour is spent.
2. **A link that's damaged in the middle can open as another set, with no warning.** Take the 800-point link whose eight pours are each `8400-70000`, and drop a 0 from the first one's end. It opens at 700 points, with Do 138.6 cents sharp. An old link without its letters does the same when its last digit is cut, as README.md says. Links can be made up too, so one is no proof of a score.
3. **A release that's heard late costs points.** README.md gives this limit, and the ticket accepts it. A true pour got 97 when its release arrived 150 ms late while frames went on, and 73 when it was a second late. With every frame blocked for 150 ms or a second, it still got 100.
4. **A copied tab gets a second try at the waiting glass.** The copy opened at the same dry glass as the original, as README.md says. A kept text that's written by hand, with a sum to match, also counts toward the best score. Either only lets players fool themselves.
5. **On a small phone, Concert pitch is below the fold of the first screen.** It's about 690 pixels down at 320 by 568, under Show me how. Nothing overflows sideways. The ticket's "fit a small phone" is met only if scrolling down is allowed.

## 2027-01-09, at 711faa0

**Two bugs found.** Each costs a glass its one pour, and each needs a touch screen.

### Bugs

Both begin at a dry Do that comes true after 8.4 seconds, with Tap to pour off.

1. **After a call, a finger pours the whole glass in silence.** I saw this with the stand-in for a phone in test/suspended.mjs, and not on a real phone.
   - *Input:* suspend the sound with that script's `takeCall`, and come back to the page. Hold a finger on Hold to pour for 3 seconds, and lift it.
   - *Right answer:* the glasses sing before the pour is spent, as they do after a reload. The game is played by ear, and README.md says that after a call "any press brings it back".
   - *What it did:* the bench looked as usual, with no Hear the glasses. The water ran, the sound stayed suspended for the whole hold, and Do finished with "Ouch. 0 points" and "Do is 47.2 cents sharp: you let go early." It's the same whether the stand-in rejects a request to resume or leaves it waiting. A mouse's hold brought the sound back, and so did a finger with Tap to pour on.
2. **A finger's tap on the pour button ends a pour that the mouse is holding.** On a laptop with a touch screen, that's a finger that aims for Ease and lands beside it.
   - *Input:* hold the mouse on Hold to pour. After 5 seconds, tap that button with a finger, and keep the mouse down.
   - *Right answer:* the pour goes on, since SPEC.md pours "while the player holds the button". It does go on after the same tap when Space or another finger is holding it.
   - *What it did:* the pour ended at the tap, with "Ouch. 12 points" and "Do is 22.1 cents sharp: you let go early.", though the mouse was still down.

### What I tried

I played the released page in headless Chromium, where the review above hadn't. I didn't listen, or use a real phone or a screen reader. Apart from what's listed here, all of it behaved.

- A mouse and a finger together, a pen, turning the phone during a pour, and pouring while the sound is suspended.
- 120 random links at both pitches, from a drop to the brim, against a model that I wrote apart from the page. Every slip, drift and score matched, and the keys 1 to 8 were within a thousandth of a cent.
- Enter held down on the buttons that change the screen, and Space behind the question about starting over. That question's Cancel isn't over the pour button at any of ten screen sizes.
- Serving the page from a subfolder and as index.html, and links with a tracker's parameter and a fragment added.
- Going Back to an old page after a later one had raised the best score and changed the switch. Saved switches and scores that were damaged.
- Short and narrow windows, and text at 125% and 150%.

### For the owner to decide

1. **Zooming in on a phone pushes Start over off the left edge,** where scrolling can't reach it. It's cut at 260 pixels wide, and wholly gone at 195, which is a 390-pixel phone at 200%. Text at 150% cuts it too.
2. **E doesn't ease on a keyboard that isn't Latin.** With a Russian layout that key sends "у", and nothing happens. Tab is blocked during a pour, so a player with only a keyboard has to change layouts.
3. **With Tap to pour on, Ctrl+Space starts a pour,** which runs on. Some systems use those keys to change layouts, and may keep them from the page. Ctrl+E is left to the browser.
4. **The best score is kept under the plain name `best-score`,** which another game at the same origin could use too. With 15320 there, the last screen says "Your best is 15320.", and no set can beat it.
