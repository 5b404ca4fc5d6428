#!/usr/bin/env python3
"""Notes that start together are no louder than a gold sheep's chord, and all of them still play.

This watches what the page asks of the browser's own audio, by the real clocks.
"""
import sys

from driver import run, wait_until
from page import make_saving_slow, open_page

GOLD_CHORD = 0.32
TOGETHER = 0.02  # In seconds.

HELPERS = """
  var notes = [], audio;
  var { linearRampToValueAtTime } = AudioParam.prototype, { start } = OscillatorNode.prototype;
  AudioParam.prototype.linearRampToValueAtTime = function (peak, time) {
    notes.push({ peak });
    return linearRampToValueAtTime.call(this, peak, time);
  };
  OscillatorNode.prototype.start = function (time) {
    audio = this.context;
    notes.at(-1).time = time;
    start.call(this, time);
  };
"""


def wait_for_landings(tab, count):
    goal = tab.evaluate("tally()") + count
    wait_until("more sheep have landed", lambda: tab.evaluate("tally()") >= goal)


def check(tab, url):
    open_page(tab, url + "?baker=2&barber=2", HELPERS)
    make_saving_slow(tab)
    tab.evaluate("press('Stampede'); press('Start over'); press('Sound')")
    wait_for_landings(tab, 10)
    tab.evaluate("press('Save')")
    wait_for_landings(tab, 10)

    # The audio's clock stands still while a device is waking up, or is taken by a call.
    tab.evaluate("audio.suspend()")
    wait_for_landings(tab, 10)
    tab.evaluate("audio.resume()")

    # Every other sheep is gold, and has four notes.
    tab.evaluate("press('Pause')")
    wait_until("each sheep's notes have played",
               lambda: tab.evaluate("notes.length == tally() + 3 * Math.floor(tally() / 2)"))
    notes = tab.evaluate("notes")
    for first in notes:
        chord = [note["peak"] for note in notes if 0 <= note["time"] - first["time"] < TOGETHER]
        if sum(chord) > GOLD_CHORD + 1e-9 or min(chord) <= 0:
            sys.exit(f"{len(chord)} notes started together, and added up to {sum(chord):.2f}")


run(check, ["--window-size=800,700", "--force-prefers-reduced-motion",
            "--autoplay-policy=no-user-gesture-required"])
