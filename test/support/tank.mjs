// These run in the page, so each can use nothing but its arguments.

export function boxOf(selector) {
  return document.querySelector(selector).getBoundingClientRect().toJSON();
}

// What the bubbles are over, of the things that README.md's rule 10 keeps them off. The print is
// left out while it pops up.
export function coveredByBubbles() {
  const all = selector => [...document.querySelectorAll(selector)];
  const bubbles = all(".bubble");
  const print = all(".latest .photo").some(it => it.getAnimations().length === 0);
  const others = all(`.tank button, .mood, .bubble ${print ? ", .latest .photo, .news" : ""}`);
  const overlap = (a, b) =>
    a.left < b.right && b.left < a.right && a.top < b.bottom && b.top < a.bottom;
  const covered = others.filter(other => bubbles.some(bubble =>
    bubble !== other && overlap(bubble.getBoundingClientRect(), other.getBoundingClientRect())));
  return { bubbles: bubbles.length, covered: covered.map(it => it.className) };
}
