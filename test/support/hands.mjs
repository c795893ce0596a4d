// A mouse, fingers and keys, whose events come from the browser itself.

export const middleOf = (tab, selector) => tab.run(selector => {
  const { x, y, width, height } = document.querySelector(selector).getBoundingClientRect();
  return { x: x + width / 2, y: y + height / 2 };
}, selector);

// `type` is "mousePressed", "mouseMoved" or "mouseReleased".
export const mouse = (tab, type, point, more) =>
  tab.send("Input.dispatchMouseEvent", { type, button: "left", clickCount: 1, ...point, ...more });

// `type` is "touchStart", "touchMove" or "touchEnd". Each finger that's down needs its own `id`.
export const finger = (tab, type, point, { id = 0, timestamp } = {}) =>
  tab.send("Input.dispatchTouchEvent", { type, touchPoints: [{ ...point, id }], timestamp });

// `type` is "keyDown" or "keyUp".
export const key = (tab, type, key, code, more) =>
  tab.send("Input.dispatchKeyEvent", { type, key, code, text: type == "keyDown" && key == "Enter" ? "\r" : "", ...more });

// Both go at once, so that a busy machine can't turn this into a long press.
export const tap = (tab, point, more) => Promise.all(["touchStart", "touchEnd"].map(type => finger(tab, type, point, more)));

export async function click(tab, point, more) {
  for (const type of ["mousePressed", "mouseReleased"]) await mouse(tab, type, point, more);
}
