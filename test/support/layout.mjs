// Measures the built page in a window of a given size.

export const resize = (tab, width, height) =>
  tab.send("Emulation.setDeviceMetricsOverride", { width, height, deviceScaleFactor: 1, mobile: false });

// Where each match is, with its words. Anything that's sliding or fading in gets there first.
export const boxesOf = (tab, selector) => tab.run(selector => {
  for (const each of document.getAnimations()) if (each.effect.getComputedTiming().endTime < Infinity) each.finish();
  return [...document.querySelectorAll(selector)].map(each => ({ words: each.textContent, ...each.getBoundingClientRect().toJSON() }));
}, selector);

export const overlap = (a, b) =>
  Math.min(a.right, b.right) - Math.max(a.left, b.left) > 0.5 && Math.min(a.bottom, b.bottom) - Math.max(a.top, b.top) > 0.5;

// The words of each match that's still cut off or covered once it's been scrolled to. The points
// that are tried are in the middle of each side, since corners may be round.
export const outOfReach = (tab, selector) => tab.run(selector => [...document.querySelectorAll(selector)].filter(each => {
  each.scrollIntoView({ block: "nearest", inline: "nearest", behavior: "instant" });
  const { left, right, top, bottom } = each.getBoundingClientRect();
  const [x, y] = [(left + right) / 2, (top + bottom) / 2];
  const points = [[x, y], [left + 2, y], [right - 2, y], [x, top + 2], [x, bottom - 2]];
  return !points.every(point => each.contains(document.elementFromPoint(...point)));
}).map(each => each.ariaLabel ?? each.textContent), selector);
