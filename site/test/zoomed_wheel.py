#!/usr/bin/env python3
"""In a zoomed window, the wheel moves the heap or the page, and Ctrl leaves it to the browser.

A page test has no scroll bars, which take room from the board, and no wheel that's still spinning.
"""
import sys
import time

from driver import run
from page import open_page

CTRL = 2

HELPERS = """
  var isDownTheHeap = () => !!document.querySelector(".to-top");
  addEventListener("wheel", event => window.wasKept = event.defaultPrevented);

  // Once a spin has been left to the browser, it doesn't let a page cancel the rest.
  var spinOn = () => document.querySelector("canvas")
    .dispatchEvent(new WheelEvent("wheel", { deltaY: 100, bubbles: true, cancelable: false }));
"""


def open_at_dawn(tab, url, across, down):
    tab.call("Emulation.setDeviceMetricsOverride",
             width=across, height=down, deviceScaleFactor=1366 / across, mobile=False)
    open_page(tab, f"{url}?window={across}", HELPERS)
    tab.evaluate("press('To dawn')")
    settle(tab)


def settle(tab):
    for _ in range(3):
        time.sleep(0.1)
        tab.evaluate("new Promise(requestAnimationFrame)")


def notch(tab, modifiers=0):
    tab.call("Input.dispatchMouseEvent",
             type="mouseWheel", x=100, y=150, deltaX=0, deltaY=100, modifiers=modifiers)


def expect(tab, condition):
    settle(tab)
    if not tab.evaluate(condition):
        sys.exit(f"at {tab.evaluate('[innerWidth, innerHeight]')}, this is false: {condition}")


def check(tab, url):
    open_at_dawn(tab, url, 683, 325)
    for _ in range(3):
        notch(tab)
    expect(tab, "isDownTheHeap() && scrollY == 0")
    expect(tab, "document.documentElement.scrollHeight == innerHeight")
    tab.evaluate("press('Back to the top')")
    settle(tab)
    tab.evaluate("spinOn()")
    expect(tab, "isDownTheHeap()")

    open_at_dawn(tab, url, 455, 217)
    tab.evaluate("spinOn()")
    expect(tab, "!isDownTheHeap()")
    notch(tab, CTRL)
    expect(tab, "!isDownTheHeap() && wasKept === false")


run(check, ["--force-prefers-reduced-motion"])
