#!/usr/bin/env python3
"""The night loses no time to a poster that's slow to paint, though it does to any other long frame.

A page test's clock stands still while the page works, so this needs the real one.
"""
import sys

from driver import run, wait_until
from page import make_saving_slow, open_page

HELPERS = """
  var landingsAround = async work => {
    const before = tally();
    work();
    for (let frame = 0; frame < 4; frame++) await new Promise(requestAnimationFrame);
    return tally() - before;
  };
"""


def check(tab, url):
    open_page(tab, url, HELPERS)
    make_saving_slow(tab)
    tab.evaluate("press('Stampede')")
    wait_until("the stampede is landing", lambda: tab.evaluate("tally()") > 70)

    # In three seconds 42 sheep land, and in four frames of a quarter second, 14 do.
    saving = tab.evaluate("landingsAround(() => press('Save'))")
    stalling = tab.evaluate("landingsAround(stall)")
    if saving < 41 or stalling > 15:
        sys.exit(f"{saving} sheep landed around a slow save, and {stalling} around another stall")


run(check, ["--window-size=800,700", "--force-prefers-reduced-motion"])
