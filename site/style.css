@import "stet/look";

@palette { color: #e9bd6c; gray: cool }

/* The page is a table by candlelight, so it's dark whatever the device prefers. */
:root {
  --night: #0a0e1c;
  --ivory: #f4eee0;
  --dim: #a9b0c6;
  --gold: #f0c674;
  --line: rgb(190 200 240 / 0.16);
  --font-size: 1rem;
  --font-heading: "Iowan Old Style", "Palatino Linotype", Palatino, Georgia, "Liberation Serif", serif;
}

/* The look's grays give way to night blues. */
main.dark {
  --background: var(--night);
  --popover: #171d38;
  --card: #171d38;
  --secondary: #262e52;
  --muted: #1a2140;
  --accent: #323b66;
  --border: var(--line);
  --muted-foreground: var(--dim);
}

main {
  display: flex;
  flex-direction: column;
  min-height: 100dvh;
  overflow-x: clip;
  outline: none;
  background: radial-gradient(64rem 32rem at 50% 22rem, #222a4d, transparent) no-repeat var(--night);
  color: var(--ivory);
}

h1, h2 { margin: 0; font: 400 1.7rem/1.1 var(--font-heading); letter-spacing: -0.01em }
p { margin: 0 }

hgroup { display: grid; gap: 0.6rem; text-align: center; text-wrap: balance }
hgroup p { font-size: 1.1rem; color: var(--dim) }

.screen {
  display: flex;
  flex: 1;
  flex-direction: column;
  align-items: center;
  justify-content: center;
  gap: clamp(1rem, 3.2dvh, 2rem);
  padding: 0.5rem 1rem 2rem;
}

/* A screen with a stage on it fits the window. A long press there mustn't select its words. */
.fitted { gap: 0.75rem; user-select: none; -webkit-user-select: none }
.fitted h1 { font-size: clamp(1.4rem, 3.4vw, 2.1rem) }

/* Words that don't fit spill upward over the table, so that they never move the buttons. */
.caption {
  position: relative;
  display: flex;
  flex-direction: column;
  justify-content: end;
  height: 4.2rem;
  text-align: center;
  text-wrap: balance;
}

.caption h2 { font-size: 1.5rem; line-height: 1.4 }
.caption em { color: var(--gold) }
.caption p { margin-bottom: auto; color: var(--dim) }

@media (max-width: 40rem), (max-height: 32rem) {
  .fitted { padding-bottom: 1rem }
  .caption { height: 5.4rem }
  .caption h2 { font-size: 1.35rem }
  .caption p { font-size: clamp(0.9rem, min(4.3vw, 4.3dvh), 1rem) }
}

.buttons { display: flex; flex-wrap: wrap; justify-content: center; gap: 0.75rem }

/* Zoomed in, or with large text, a button's words wrap before it outgrows the window. */
button.grand, dialog button { max-width: 100%; white-space: normal }

button.grand {
  position: relative;
  min-width: min(17rem, 80vw);
  min-height: 3.4rem;
  border-radius: 2rem;
  padding-inline: 1.5rem;
  font-size: 1.1rem;
  line-height: 1.2;
}

.buttons .grand { min-width: min(15rem, 42vw) }
.buttons .lesser { min-width: 0 }

/* On a phone that's on its side, the stage goes beside the words and the button.
   notice_board.css depends on these sizes, and on those of .screen and button.grand. */
@media (max-height: 32rem) and (min-width: 30rem) {
  .fitted {
    display: grid;
    grid-template-columns: minmax(0, 1fr) minmax(18rem, 1fr);
    gap: 0.25rem 0.75rem;
    justify-items: center;
    padding-block: 0 0.75rem;
  }

  .fitted h1 { font-size: 1.3rem }
  .fitted .stage { grid-area: 1 / 1 / 4; height: 100% }
}

/* They're a harlequin set, with a color for each note. */
.note-do { --hue: 350 }
.note-re { --hue: 20 }
.note-mi { --hue: 58 }
.note-fa { --hue: 135 }
.note-sol { --hue: 175 }
.note-la { --hue: 205 }
.note-ti { --hue: 252 }
.note-high_do { --hue: 305 }
