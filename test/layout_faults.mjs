// What's out of reach or can't be read, on the page or in the dialog that's over it. This runs in
// the page, so it can use nothing from outside itself.
export function layoutFaults() {
  const faults = [];
  const page = document.documentElement;
  const scope = [...document.querySelectorAll("dialog[open], .floating-panel")].pop() ?? document.body;
  const isShown = element => element.checkVisibility({ visibilityProperty: true });
  const nameOf = element => `"${element.ariaLabel ?? element.textContent.trim()}"`;
  const overlaps = (a, b) =>
    Math.min(a.right, b.right) - Math.max(a.left, b.left) > 1 &&
    Math.min(a.bottom, b.bottom) - Math.max(a.top, b.top) > 1;
  const isWithin = (inner, outer) =>
    inner.left > outer.left - 1 && inner.right < outer.right + 1 &&
    inner.top > outer.top - 1 && inner.bottom < outer.bottom + 1;

  // Each line of words, as tall as its letters.
  const lines = [];
  for (const walker = document.createTreeWalker(scope, NodeFilter.SHOW_TEXT); walker.nextNode();) {
    const element = walker.currentNode.parentElement;
    if (!walker.currentNode.data.trim() || !isShown(element) || element.closest("svg, .sr-only")) continue;
    const size = parseFloat(getComputedStyle(element).fontSize);
    const range = new Range();
    range.selectNode(walker.currentNode);
    for (const { x, y, width, height } of range.getClientRects()) {
      const box = new DOMRect(x, y + (height - 0.9 * size) / 2, width, 0.9 * size);

      // Face-down answers that don't fit are meant to be out of sight.
      const row = element.closest(".face-down")?.parentElement.getBoundingClientRect();
      if (width > 0 && !(row && box.top >= row.bottom)) lines.push({ element, box });
    }
  }

  const buttons = [...scope.querySelectorAll("button, a")].filter(isShown);
  const solids = [...buttons, ...scope.querySelectorAll(".frame")];
  for (const line of lines) {
    const { element, box } = line;
    if (box.left < -1 || box.right > page.clientWidth + 1) faults.push(`${nameOf(element)} is off the screen`);
    if (box.bottom + scrollY > page.scrollHeight && scope === document.body) faults.push(`${nameOf(element)} is cut off`);
    for (const other of lines) {
      if (other !== line && overlaps(box, other.box)) faults.push(`${nameOf(element)} lies over ${nameOf(other.element)}`);
    }

    for (const solid of solids) {
      const room = solid.getBoundingClientRect();
      if (solid.contains(element) ? !isWithin(box, room) : overlaps(box, room)) {
        faults.push(`${nameOf(element)} crosses the edge of ${nameOf(solid)}`);
      }
    }
  }

  if (page.scrollWidth > page.clientWidth) faults.push("the page scrolls sideways");
  if (scope !== document.body && scope.scrollWidth > scope.clientWidth) faults.push("the dialog scrolls sideways");
  for (const button of buttons) {
    button.scrollIntoView({ block: "nearest" });
    const box = button.getBoundingClientRect();
    const isHit = ([x, y]) =>
      button.contains(document.elementFromPoint(box.x + x * box.width, box.y + y * box.height));
    if (!isWithin(box, new DOMRect(0, 0, page.clientWidth, page.clientHeight))) {
      faults.push(`${nameOf(button)} is off the screen`);
    } else if (![[0.5, 0.5], [0.1, 0.5], [0.9, 0.5], [0.5, 0.1], [0.5, 0.9]].every(isHit)) {
      faults.push(`${nameOf(button)} is covered`);
    }

    // That's the least that WCAG allows a target.
    if (Math.min(box.width, box.height) < 23.9) faults.push(`${nameOf(button)} is small`);
  }

  scrollTo(0, 0);
  return faults;
}
