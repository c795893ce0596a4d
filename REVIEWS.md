# Reviews

## 2027-01-09, at 4af1a4b

**No bug found.**

### What I tried

I read the code, and played the released page in headless Chromium with key, mouse and touch events. I read the pitches off its oscillators. I didn't listen, or use a real phone or a screen reader.

- The ticket's pours, its lesson rates and both of its sets of pitches. Each gave the ticket's figures.
- Holds of 399 ms, 402 ms and 21 s, and easing before the jug had tipped.
- Concert pitch switched on the last screen, on a friend's set and in another tab, and after a reload and Back. No set changed its pitch.
- A second click or tap soon after Next glass, at four gaps, in both ways of pouring.
- A friend's link over a kept set, then Back to your set, Start over, Back and Forward.
- Seventeen odd links, the sharpest and flattest sets that 8.4-second glasses allow, and all eight keys over a tune, which didn't clip.
- Full storage and blocked storage, and screens from 320 by 568 up.
- About 4,500 random presses, slides and reloads, with two fingers or a mouse beside the keys. Nothing threw an error, no hold stuck, no water was lost, and no finished glass changed.

### For the owner to decide

None of these breaks a stated rule, but each could bother a player.

1. **On a phone, a notice can cover the pour button and Ease.** At 320 by 568, press Copy a link and then Tune a new set. "Link copied" hides both buttons for the rest of its five seconds, and a hold there pours nothing. A broken link's warning does the same over a kept set. With storage blocked, pressing Tap to pour raises "Your changes couldn't be saved on this device.", which still covered most of both after 20 seconds, until it was dismissed. No pour is spent.
2. **A link that's damaged in the middle can open as another set, with no warning.** Take the 800-point link whose eight pours are each `8400-70000`, and drop a 0 from the first one's end. It opens at 700 points, with Do 138.6 cents sharp. An old link without its letters does the same when its last digit is cut, as README.md says. Links can be made up too, so one is no proof of a score.
3. **A release that's heard late costs points.** README.md gives this limit, and the ticket accepts it. A true pour got 97 when its release arrived 150 ms late while frames went on, and 73 when it was a second late. With every frame blocked for 150 ms or a second, it still got 100.
4. **A copied tab gets a second try at the waiting glass.** The copy opened at the same dry glass as the original, as README.md says. A kept text that's written by hand, with a sum to match, also counts toward the best score. Either only lets players fool themselves.
5. **On a small phone, Concert pitch is below the fold of the first screen.** It's about 690 pixels down at 320 by 568, under Show me how. Nothing overflows sideways. The ticket's "fit a small phone" is met only if scrolling down is allowed.
