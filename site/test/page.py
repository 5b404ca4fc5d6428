"""Opens the page for a script, with the helpers that its JavaScript can call."""
from driver import wait_until

HELPERS = """
  var press = name => [...document.querySelectorAll("button")]
    .find(button => button.textContent == name).click();
  var tally = () => parseInt(document.querySelector(".tally").textContent);
  var stall = () => { for (const end = performance.now() + 3000; performance.now() < end;); };
"""


def open_page(tab, url, helpers):
    """Defines `press`, `tally` and `stall` in the page, and then the script's own helpers."""
    tab.call("Page.navigate", url=url)

    # A page that already has `press` is the one before, which hasn't gone yet.
    wait_until("the page has opened",
               lambda: tab.evaluate("!window.press && !!document.querySelector('.tally')"))
    tab.evaluate(HELPERS + helpers)


def make_saving_slow(tab):
    """Each poster then holds the page up for three seconds, and isn't downloaded."""
    tab.call("Browser.setDownloadBehavior", behavior="deny")
    tab.evaluate("""
      var toBlob = HTMLCanvasElement.prototype.toBlob;
      HTMLCanvasElement.prototype.toBlob = function (...rest) { stall(); toBlob.apply(this, rest); };
    """)
