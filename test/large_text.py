#!/usr/bin/env python3
"""Checks the built page with the browser's text enlarged, which a page test can't set."""
import functools
import http.server
import json
import os
import shutil
import subprocess
import sys
import tempfile
import threading
import time

# Wednesday's results have the longest names, and the largest fridge has the smallest spots. The
# second column asks for a touch screen, on which buttons are bigger.
PARTIES = [("monday-1", False), ("wednesday-1", True), ("encore-8-turns-1", True)]

# The spots to tap, to put a fridge right but for one turn. An exact one has another button.
WAYS_BACK = {"monday-1": [0, 12, 1, 0, 12, 1, 2, 12, 11, 2, 12, 11, 8]}

# The text's size, and the window's width and height. The layout changes at widths that grow with
# the text, so after the usual windows come the narrowest that get each of the wider layouts.
SCREENS = [(size, 360, 740) for size in [16, 18, 20, 22, 24]] + [
    (24, width, height)
    for width, height in [(412, 915), (740, 360), (1280, 720)]
    + [(rems * 24 + 1, 740) for rems in [20, 24, 40, 58, 66]]
    + [(40 * 24 + 1, 400)]
]

# Gives a sentence for each way in which a button, or a box of text, doesn't fit.
FIND_FAULTS = """() => {
  const faults = [];
  const isWithin = (inner, outer) =>
    inner.left >= outer.left - 0.5 && inner.right <= outer.right + 0.5;
  const isLevel = (inner, outer) => inner.top >= outer.top - 2 && inner.bottom <= outer.bottom + 2;
  const overlaps = (a, b) =>
    Math.min(a.right, b.right) > Math.max(a.left, b.left) + 0.5 &&
    Math.min(a.bottom, b.bottom) > Math.max(a.top, b.top) + 0.5;
  const groupOf = (button) => button.closest("header, .note, dialog");
  const nameOf = (button) => button.ariaLabel ?? button.textContent;
  const buttons = [...document.querySelectorAll("button")].filter((it) => it.checkVisibility());
  if (buttons.length === 0) faults.push("there are no buttons");
  for (const button of buttons) {
    const box = button.getBoundingClientRect();
    const fault = (what) => faults.push(`"${nameOf(button)}" ${what}`);
    if (!isWithin(box, { left: 0, right: document.documentElement.clientWidth })) {
      fault("runs off the window");
    }

    const paper = button.closest(".note, dialog, .toast");
    if (paper && !isWithin(box, paper.getBoundingClientRect())) fault("runs off its paper");

    const parts = [...button.querySelectorAll("svg")].map((icon) => icon.getBoundingClientRect());
    const texts = document.createTreeWalker(button, NodeFilter.SHOW_TEXT);
    while (texts.nextNode()) {
      for (const word of texts.currentNode.data.matchAll(/\\S+/g)) {
        const range = new Range();
        range.setStart(texts.currentNode, word.index);
        range.setEnd(texts.currentNode, word.index + word[0].length);
        if (range.getClientRects().length > 1) fault(`breaks the word "${word[0]}"`);
        parts.push(range.getBoundingClientRect());
      }
    }

    if (!parts.every((it) => isWithin(it, box) && isLevel(it, box))) fault("doesn't hold its words");

    const neighbors = buttons.filter((it) => it !== button && groupOf(it) === groupOf(button));
    if (groupOf(button) && neighbors.some((it) => overlaps(box, it.getBoundingClientRect()))) {
      fault("overlaps another");
    }
  }

  for (const box of document.querySelectorAll(".note, dialog, .memory, .lately")) {
    if (box.scrollWidth > box.clientWidth) faults.push(`"${box.classList[0]}" spills its contents`);
  }

  return faults;
}"""


class Browser:
    """One tab of Chromium, driven over its debugging pipe."""

    def __init__(self, profile):
        names = [os.environ.get("CHROME"), os.environ.get("CHROME_PATH"), "chromium", "google-chrome"]
        program = next(filter(None, map(shutil.which, filter(None, names))), None)
        if program is None:
            sys.exit("Chromium wasn't found on PATH, or by CHROME or CHROME_PATH")

        # It reads commands from descriptor 3, and answers on 4.
        self.process = subprocess.Popen(
            ["sh", "-c", 'exec "$@" 3<&0 4>&1 >/dev/null 2>&1', "sh", program, "--headless",
             "--no-sandbox", "--disable-background-networking", "--remote-debugging-pipe",
             f"--user-data-dir={profile}"],
            stdin=subprocess.PIPE, stdout=subprocess.PIPE)
        self.sent, self.unread, self.session, self.text_size = 0, b"", {}, None
        tab = self.call("Target.createTarget", url="about:blank")
        self.session = self.call("Target.attachToTarget", flatten=True, **tab)
        self.call("Emulation.setEmulatedMedia",
                  features=[{"name": "prefers-reduced-motion", "value": "reduce"}])

    def call(self, method, **params):
        self.sent += 1
        command = {"id": self.sent, "method": method, "params": params, **self.session}
        self.process.stdin.write(json.dumps(command).encode() + b"\0")
        self.process.stdin.flush()
        while True:
            while b"\0" not in self.unread:
                self.unread += self.process.stdout.read1() or sys.exit("Chromium stopped")
            text, self.unread = self.unread.split(b"\0", 1)
            reply = json.loads(text)
            if reply.get("id") == self.sent:
                return reply["result"] if "result" in reply else sys.exit(f"{method}: {reply}")

    def run(self, function, *arguments):
        reply = self.call("Runtime.evaluate", returnByValue=True, awaitPromise=True,
                          expression=f"({function})(...{json.dumps(arguments)})")
        if "exceptionDetails" in reply:
            sys.exit(f"{arguments}: {reply['result']}")
        return reply["result"].get("value")

    def wait_for(self, selector):
        deadline = time.monotonic() + 60
        while not self.run("(it) => !!document.querySelector(it)", selector):
            if time.monotonic() > deadline:
                sys.exit(f"{selector} never appeared")
            time.sleep(0.05)

    def click(self, selector):
        self.wait_for(selector)
        self.run("(it) => document.querySelector(it).click()", selector)

    def press_escape(self):
        self.call("Input.dispatchKeyEvent", type="rawKeyDown", key="Escape", windowsVirtualKeyCode=27)

    def set_screen(self, text_size, width, height):
        if text_size != self.text_size:
            self.call("Page.setFontSizes", fontSizes={"standard": text_size})
            self.text_size = text_size
        self.call("Emulation.setDeviceMetricsOverride",
                  width=width, height=height, deviceScaleFactor=1, mobile=False)
        found = self.run("""() => {
          return [getComputedStyle(document.documentElement).fontSize, innerWidth, innerHeight];
        }""")
        assert found == [f"{text_size}px", width, height], found

    def close(self):
        self.call("Browser.close")
        self.process.wait()


class QuietHandler(http.server.SimpleHTTPRequestHandler):
    def log_message(self, *_):
        pass


def play(browser, address, party):
    """Goes through every part of a round and both sheets, and names each as it's reached."""
    browser.call("Page.navigate", url=f"{address}/?party={party}")
    browser.wait_for(".spots")
    browser.click('[aria-label="Share this fridge"]')
    browser.wait_for('[aria-label="Dismiss"]')
    yield "studying, with a message"
    browser.click('[aria-label="Dismiss"]')
    browser.click(".note .primary")
    yield "waiting"
    browser.wait_for(".moves")
    yield "tidying"

    # The Turn button hangs under the milk, which goes to the picture's left edge and its right.
    milk = '.spot[aria-label*=": milk"]'
    size = browser.run("() => document.querySelectorAll('.spot:not(.on-counter)').length")
    for gap, edge in [(size, 0), (size + 1, size - 1)]:
        for spot in [f"#spot-{edge}", f"#spot-{gap}", milk, f"#spot-{edge}", milk]:
            browser.click(spot)
        browser.wait_for(".turn")
        yield f"holding the milk on spot {edge}"
        browser.click(milk)

    browser.click("nav .encore")
    browser.wait_for("dialog")
    yield "asked about leaving"
    browser.press_escape()
    while browser.run("() => !document.querySelector('.buttons button').disabled"):
        browser.click(".buttons button")

    if party in WAYS_BACK:
        for spot in WAYS_BACK[party]:
            browser.click(f"#spot-{spot}")
        browser.click(".turn")

    browser.click(".note .primary")
    browser.wait_for(".detail .link" if party in WAYS_BACK else ".legend")
    for number in range(1, 5):
        browser.click(f"[role=tab]:nth-of-type({number})")
        yield f"on the results' tab {number}"

    browser.click('[aria-label="How to play"]')
    yield "in the rules"
    browser.click("dialog .primary")
    browser.click('[aria-label="Your memory so far"]')
    yield "in the notebook"
    browser.click("dialog .ghost")
    browser.wait_for("dialog .danger")
    yield "asked about starting afresh"


def find_faults(browser, address):
    faults = {}
    for party, has_touch in PARTIES:
        browser.call("Emulation.setTouchEmulationEnabled", enabled=has_touch)
        for part in play(browser, address, party):
            for screen in SCREENS:
                browser.set_screen(*screen)
                for fault in browser.run(FIND_FAULTS):
                    faults.setdefault(fault, f"{party}, {part}, at {screen}")

    return [f"{fault}: first on {where}" for fault, where in faults.items()]


def main():
    handler = functools.partial(QuietHandler, directory=os.environ["SITE"])
    server = http.server.ThreadingHTTPServer(("127.0.0.1", 0), handler)
    threading.Thread(target=server.serve_forever, daemon=True).start()
    with tempfile.TemporaryDirectory(ignore_cleanup_errors=True) as profile:
        browser = Browser(profile)
        try:
            faults = find_faults(browser, f"http://127.0.0.1:{server.server_port}")
        finally:
            browser.close()

    sys.exit("\n".join(faults) or 0)


if __name__ == "__main__":
    main()
