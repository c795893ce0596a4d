// A mouse, fingers and keys. All but `sendEvents` have their events come from the browser itself.

export const middleOf = (tab, selector) => tab.run(selector => {
  const { x, y, width, height } = document.querySelector(selector).getBoundingClientRect();
  return { x: x + width / 2, y: y + height / 2 };
}, selector);

// The same, for something that may have to be scrolled to.
export async function scrollTo(tab, selector) {
  await tab.run(selector => document.querySelector(selector).scrollIntoView({ block: "nearest" }), selector);
  return middleOf(tab, selector);
}

// `type` is "mousePressed", "mouseMoved" or "mouseReleased".
export const mouse = (tab, type, point, more) =>
  tab.send("Input.dispatchMouseEvent", { type, button: "left", clickCount: 1, ...point, ...more });

export async function click(tab, point, more) {
  for (const type of ["mousePressed", "mouseReleased"]) await mouse(tab, type, point, more);
}

// `type` is "touchStart", "touchMove" or "touchEnd". Each finger that's down needs its own `id`.
export const finger = (tab, type, point, { id = 0, timestamp } = {}) =>
  tab.send("Input.dispatchTouchEvent", { type, touchPoints: [{ ...point, id }], timestamp });

// Both go at once, so that a busy machine can't turn this into a long press.
export const tap = (tab, point, more) => Promise.all(["touchStart", "touchEnd"].map(type => finger(tab, type, point, more)));

// A key's `name` is what it types, or such as "Space" or "Enter". Its place on the keyboard has the
// same name, unless `more` gives a `code`.
function key(tab, type, name, more) {
  const text = type == "keyDown" && name == "Enter" ? "\r" : "";
  return tab.send("Input.dispatchKeyEvent", { type, key: name == "Space" ? " " : name, code: name, text, ...more });
}

export const keyDown = (tab, name, more) => key(tab, "keyDown", name, more);
export const keyUp = (tab, name, more) => key(tab, "keyUp", name, more);

// Both go at once, so that a busy machine can't turn this into a hold.
export const strike = (tab, name, more) => Promise.all([keyDown(tab, name, more), keyUp(tab, name, more)]);

// These stand in for a screen reader. One may move the focus, may make up a pointer's events before
// its click, and may give that click a count.
export const bareClick = ["click"];
export const madeUpPointer = ["pointerdown", "mousedown", "pointerup", "mouseup", "click"];

export const sendEvents = (tab, selector, names, { movesFocus = false, clickCount = 0 } = {}) =>
  tab.run((selector, names, movesFocus, detail) => {
    const button = document.querySelector(selector);
    if (movesFocus) button.focus();
    for (const name of names) button.dispatchEvent(new PointerEvent(name, { bubbles: true, detail, pointerId: 1 }));
  }, selector, names, movesFocus, clickCount);
