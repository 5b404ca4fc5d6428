#!/usr/bin/env python3
"""The whole picture comes back after the browser's graphics are reset, as by a driver's crash.

That wipes every canvas, on the page or off it. A page test has no step for it, so this drives
Chromium through its debugging pipe.
"""
import functools
import http.server
import json
import os
import shutil
import subprocess
import sys
import tempfile
import threading
import time

# The canvas is drawn by a GPU that's made of software, so that there's one to crash.
FLAGS = """--headless --disable-background-networking --remote-debugging-pipe
    --window-size=800,700 --force-prefers-reduced-motion --enable-gpu --ignore-gpu-blocklist
    --enable-gpu-rasterization --use-gl=angle --use-angle=swiftshader""".split()

# The average colors of 8 by 4 patches of the picture, which a blink or a breath hardly changes.
PATCHES = """(async () => {
  const canvas = document.querySelector("canvas");
  const copy = new OffscreenCanvas(800, 400).getContext("2d", { willReadFrequently: true });
  if (canvas) copy.drawImage(await createImageBitmap(canvas), 0, 0, 800, 400);
  const sums = Array(8 * 4 * 3).fill(0);
  copy.getImageData(0, 0, 800, 400).data.forEach((level, i) => {
    const patch = Math.floor(i / 320000) * 8 + Math.floor(i % 3200 / 400);
    if (i % 4 < 3) sums[patch * 3 + i % 4] += level / 10000;
  });
  return sums;
})()"""


class Tab:
    def __init__(self, browser):
        self.browser, self.last_id, self.session = browser, 0, None
        target = self.call("Target.createTarget", url="about:blank")["targetId"]
        self.session = self.call("Target.attachToTarget", targetId=target, flatten=True)

    def call(self, method, **params):
        self.last_id += 1
        request = {"id": self.last_id, "method": method, "params": params}
        if method.startswith(("Page.", "Runtime.")):
            request.update(self.session)
        self.browser.stdin.write(json.dumps(request).encode() + b"\0")
        self.browser.stdin.flush()
        while True:
            reply = json.loads(b"".join(iter(self.read_byte, b"\0")))
            if reply.get("id") == self.last_id:
                return reply["result"]

    def read_byte(self):
        return self.browser.stdout.read(1) or sys.exit("Chromium has stopped")

    def evaluate(self, code):
        reply = self.call("Runtime.evaluate", expression=code, awaitPromise=True, returnByValue=True)
        return reply["result"].get("value")


def wait_until(what, condition):
    deadline = time.monotonic() + 60
    while not condition():
        if time.monotonic() > deadline:
            sys.exit(f"gave up waiting until {what}")
        time.sleep(0.5)


def are_alike(one, other):
    return all(abs(a - b) < 12 for a, b in zip(one, other))


def check(tab, url):
    tab.call("Page.navigate", url=url)
    wait_until("there's wool in the picture", lambda: max(tab.evaluate(PATCHES) or [0]) > 140)

    # However fast or slow the frames are, the ribbon has unfurled after this.
    for _ in range(5):
        time.sleep(0.25)
        tab.evaluate("new Promise(requestAnimationFrame)")

    before = tab.evaluate(PATCHES)
    tab.evaluate("document.querySelector('canvas').addEventListener("
                 "'contextrestored', () => window.wasWiped = true)")
    tab.call("Browser.crashGpuProcess")
    wait_until("the canvas has been wiped", lambda: tab.evaluate("window.wasWiped"))
    wait_until("the picture is as it was", lambda: are_alike(tab.evaluate(PATCHES), before))


def main():
    chromium = os.environ.get("CHROME_PATH") or shutil.which("chromium")
    if not chromium:
        with open(os.environ["SKIP_FILE"], "w") as reason:
            reason.write("There's no chromium on PATH, and no CHROME_PATH.")
        return

    files = functools.partial(http.server.SimpleHTTPRequestHandler, directory=os.environ["SITE"])
    server = http.server.ThreadingHTTPServer(("127.0.0.1", 0), files)
    threading.Thread(target=server.serve_forever, daemon=True).start()
    with tempfile.TemporaryDirectory(ignore_cleanup_errors=True) as profile:
        # Chromium wants its pipe on descriptors 3 and 4, and quits when that's closed.
        command = ["sh", "-c", 'exec "$@" 3<&0 4>&1 >/dev/null 2>&1', "sh", chromium, *FLAGS]
        command.append(f"--user-data-dir={profile}")
        if os.geteuid() == 0:
            command.append("--no-sandbox")  # Chromium has none for root.
        with subprocess.Popen(command, stdin=subprocess.PIPE, stdout=subprocess.PIPE) as browser:
            check(Tab(browser), f"http://127.0.0.1:{server.server_port}/")


main()
