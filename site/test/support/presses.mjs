// These run in the page, and each gives a list of faults.

// Every part of a button, a slider or a marker is what a press there would find.
export function coveredControls() {
  const faults = [];
  for (const control of document.querySelectorAll("button, input, .landing .marker")) {
    control.scrollIntoView({ block: "center", behavior: "instant" });
    const box = control.getBoundingClientRect();
    const owner = control.closest("button, input, .landing");
    const steps = [0.1, 0.3, 0.5, 0.7, 0.9];
    const missed = steps
      .flatMap((across) => steps.map((down) => [across, down]))
      .filter(([across, down]) => Math.hypot(across - 0.5, down - 0.5) < 0.45) // Corners are round.
      .filter(([across, down]) =>
        !owner.contains(document.elementFromPoint(box.x + across * box.width, box.y + down * box.height)));
    if (missed.length > 0) {
      faults.push(`${missed.length} presses miss "${owner.ariaLabel || owner.id || owner.textContent}"`);
    }
  }

  scrollTo({ top: 0, behavior: "instant" });
  return faults;
}

// Nothing takes a press that's outside its own box, or outside the picture that it's part of.
export function strayPresses() {
  const faults = new Set();
  for (let top = 0; top < document.documentElement.scrollHeight; top += innerHeight) {
    scrollTo({ top, behavior: "instant" });
    for (let y = 0; y < innerHeight; y += innerHeight / 40) {
      for (let x = 0; x < innerWidth; x += innerWidth / 120) {
        const owner = document.elementFromPoint(x, y)?.closest("button, input, label, .playing-green");
        const box = owner?.getBoundingClientRect();
        if (box && Math.max(box.left - x, x - box.right, box.top - y, y - box.bottom) > 1.5) {
          faults.add(`"${owner.ariaLabel || owner.className}" takes presses that are outside it`);
        }
      }
    }
  }

  scrollTo({ top: 0, behavior: "instant" });
  return [...faults];
}
