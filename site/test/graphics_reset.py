#!/usr/bin/env python3
"""The whole picture comes back after the browser's graphics are reset, as by a driver's crash.

That wipes every canvas, on the page or off it. A page test has no step for it, so this drives
Chromium through its debugging pipe.
"""
import time

from driver import run, wait_until

# The canvas is drawn by a GPU that's made of software, so that there's one to crash.
FLAGS = """--window-size=800,700 --force-prefers-reduced-motion --enable-gpu --ignore-gpu-blocklist
    --enable-gpu-rasterization --use-gl=angle --use-angle=swiftshader""".split()

# The average colors of 8 by 4 patches of the picture, which a blink or a breath hardly changes.
PATCHES = """(async () => {
  const canvas = document.querySelector("canvas");
  const copy = new OffscreenCanvas(800, 400).getContext("2d", { willReadFrequently: true });
  if (canvas) copy.drawImage(await createImageBitmap(canvas), 0, 0, 800, 400);
  const sums = Array(8 * 4 * 3).fill(0);
  copy.getImageData(0, 0, 800, 400).data.forEach((level, i) => {
    const patch = Math.floor(i / 320000) * 8 + Math.floor(i % 3200 / 400);
    if (i % 4 < 3) sums[patch * 3 + i % 4] += level / 10000;
  });
  return sums;
})()"""


def are_alike(one, other):
    return all(abs(a - b) < 12 for a, b in zip(one, other))


def check(tab, url):
    tab.call("Page.navigate", url=url)
    wait_until("there's wool in the picture", lambda: max(tab.evaluate(PATCHES) or [0]) > 140)

    # However fast or slow the frames are, the ribbon has unfurled after this.
    for _ in range(5):
        time.sleep(0.25)
        tab.evaluate("new Promise(requestAnimationFrame)")

    before = tab.evaluate(PATCHES)
    tab.evaluate("document.querySelector('canvas').addEventListener("
                 "'contextrestored', () => window.wasWiped = true)")
    tab.call("Browser.crashGpuProcess")
    wait_until("the canvas has been wiped", lambda: tab.evaluate("window.wasWiped"))
    wait_until("the picture is as it was", lambda: are_alike(tab.evaluate(PATCHES), before))


run(check, FLAGS)
