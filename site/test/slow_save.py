#!/usr/bin/env python3
"""The night loses no time to a poster that's slow to paint, though it does to any other long frame.

A page test's clock stands still while the page works, so this needs the real one.
"""
import sys

from driver import run, wait_until

HELPERS = """
  var press = name => [...document.querySelectorAll("button")]
    .find(button => button.textContent == name).click();
  var tally = () => parseInt(document.querySelector(".tally").textContent);
  var stall = () => { for (const end = performance.now() + 3000; performance.now() < end;); };
  var landingsAround = async work => {
    const before = tally();
    work();
    for (let frame = 0; frame < 4; frame++) await new Promise(requestAnimationFrame);
    return tally() - before;
  };

  var toBlob = HTMLCanvasElement.prototype.toBlob;
  HTMLCanvasElement.prototype.toBlob = function (...rest) { stall(); toBlob.apply(this, rest); };
"""


def check(tab, url):
    tab.call("Browser.setDownloadBehavior", behavior="deny")
    tab.call("Page.navigate", url=url)
    wait_until("the page has opened", lambda: tab.evaluate("!!document.querySelector('.tally')"))
    tab.evaluate(HELPERS + "press('Stampede')")
    wait_until("the stampede is landing", lambda: tab.evaluate("tally()") > 70)

    # In three seconds 42 sheep land, and in four frames of a quarter second, 14 do.
    saving = tab.evaluate("landingsAround(() => press('Save'))")
    stalling = tab.evaluate("landingsAround(stall)")
    if saving < 41 or stalling > 15:
        sys.exit(f"{saving} sheep landed around a slow save, and {stalling} around another stall")


run(check, ["--window-size=800,700", "--force-prefers-reduced-motion"])
