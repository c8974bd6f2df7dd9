#!/usr/bin/env python3
"""Reads the eyes from pictures of the built site, with forced colors.

A page test can't force colors, or see what a canvas and the markup over it look like together. So
this drives Chromium itself, through its DevTools pipe.
"""
import functools
import http.server
import itertools
import json
import os
import shutil
import signal
import subprocess
import sys
import tempfile
import threading
import time


class QuietHandler(http.server.SimpleHTTPRequestHandler):
    def log_message(self, *_):
        pass


class Tab:
    def __init__(self, chromium, address):
        self.chromium, self.address = chromium, address
        self.calls, self.unread, self.session = 0, b"", {}
        target = self.call("Target.createTarget", url="about:blank")
        self.session = self.call("Target.attachToTarget", flatten=True, **target)

    def call(self, method, **params):
        self.calls += 1
        request = {"id": self.calls, "method": method, "params": params, **self.session}
        self.chromium.stdin.write(json.dumps(request).encode() + b"\0")
        self.chromium.stdin.flush()
        while True:
            while b"\0" not in self.unread:
                more = self.chromium.stdout.read1()
                assert more, "Chromium has ended"
                self.unread += more
            message, self.unread = self.unread.split(b"\0", 1)
            reply = json.loads(message)
            if reply.get("id") == self.calls:
                assert "error" not in reply, reply
                return reply["result"]

    def run(self, script):
        reply = self.call("Runtime.evaluate", expression=script, returnByValue=True, awaitPromise=True)
        assert "exceptionDetails" not in reply, reply
        return reply["result"].get("value")

    def open(self, link, theme, width, height):
        media = {"forced-colors": "active", "prefers-color-scheme": theme, "prefers-reduced-motion": "reduce"}
        self.call("Emulation.setEmulatedMedia", features=[{"name": n, "value": v} for n, v in media.items()])
        self.call("Emulation.setDeviceMetricsOverride", width=width, height=height, deviceScaleFactor=2, mobile=False)
        self.call("Storage.clearDataForOrigin", origin=self.address, storageTypes="local_storage")
        self.call("Page.navigate", url=self.address + link)
        while not self.run("document.querySelector('.forecast svg') != null"):
            time.sleep(0.05)

    def eyes(self):
        """For each hole, the pixels of its four eyes. Each is rows of brightnesses from 0 to 1."""
        self.run("new Promise(done => requestAnimationFrame(() => requestAnimationFrame(done)))")
        picture = self.call("Page.captureScreenshot")["data"]
        return self.run(f"({CUT_OUT_EYES})('{picture}')")


# Brightness is WCAG's relative luminance.
CUT_OUT_EYES = """async picture => {
  const bitmap = await createImageBitmap(new Blob([Uint8Array.from(atob(picture), c => c.charCodeAt(0))]))
  const pen = new OffscreenCanvas(bitmap.width, bitmap.height).getContext('2d', { willReadFrequently: true })
  pen.drawImage(bitmap, 0, 0)
  const linear = value => value <= 10 ? value / 3294.6 : ((value / 255 + 0.055) / 1.055) ** 2.4
  const brightness = (x, y) => {
    const [red, green, blue] = pen.getImageData(x, y, 1, 1).data
    return 0.2126 * linear(red) + 0.7152 * linear(green) + 0.0722 * linear(blue)
  }
  const span = (from, size) => Array.from({ length: 2 * size }, (_, i) => Math.round(2 * from) + i)
  return [...document.querySelectorAll('.forecast')].map(hole => [...hole.querySelectorAll('svg')].map(eye => {
    const box = eye.getBoundingClientRect()
    return span(box.y, box.height).map(y => span(box.x, box.width).map(x => brightness(x, y)))
  }))
}"""


def contrast(a, b):
    return (max(a, b) + 0.05) / (min(a, b) + 0.05)


def background(eye):
    """Neither an open eye nor a shut one reaches the middle of its top edge."""
    return eye[1][len(eye[1]) // 2]


def read(eye):
    """This is "o" if it's open, "-" if it's shut, and "?" if it's too faint. Only an open eye has lines in its top third."""
    inked = [any(contrast(pixel, background(eye)) >= 7 for pixel in row[4:-4]) for row in eye]
    return "?" if not any(inked) else "o" if any(inked[: len(eye) * 3 // 10]) else "-"


def expect(found, wanted, what):
    if found != wanted:
        sys.exit(f"{what}: expected {wanted}, and found {found}")


# Monday in yard 7, from Poppy to Iris, worked out by hand.
MONDAY = ["-ooo", "o--o", "ooo-", "--oo", "oo--"]


def check(tab):
    for theme, size in itertools.product(["light", "dark"], [(1280, 800), (568, 290), (320, 568)]):
        tab.open("/?yard=7&dog=baron&fetch=1", theme, *size)
        for dig in range(4):
            for eyes, sight in zip(tab.eyes(), MONDAY, strict=True):
                where = f"in a {theme} theme at {size}, before dig {dig + 1}"
                expect("".join(map(read, eyes[dig:])), sight[dig:], f"the eyes {where}")

                # The next dig's eye is on a background that's unlike each of the others'.
                unlike = [contrast(background(eye), background(eyes[dig])) >= 4.5 for eye in eyes]
                expect(unlike, [other != dig for other in range(4)], f"the next eye's mark {where}")
            tab.run("document.querySelector('.hole').click()")


def main():
    names = [os.environ.get("CHROME"), os.environ.get("CHROME_PATH"), "chromium", "chrome-headless-shell", "google-chrome"]
    program = next(filter(None, map(shutil.which, filter(None, names))), None)
    if not program:
        with open(os.environ["SKIP_FILE"], "w") as reason:
            reason.write("It needs Chromium.")
        return

    signal.signal(signal.SIGALRM, lambda *_: sys.exit("it took over five minutes"))
    signal.alarm(300)
    handler = functools.partial(QuietHandler, directory=os.environ["SITE"])
    server = http.server.ThreadingHTTPServer(("127.0.0.1", 0), handler)
    threading.Thread(target=server.serve_forever, daemon=True).start()
    with tempfile.TemporaryDirectory(ignore_cleanup_errors=True) as profile:
        # Chromium reads from descriptor 3 and writes to 4. It opens only this site, and its own
        # sandbox won't start as root.
        command = ["sh", "-c", 'exec "$@" 3<&0 4>&1 >/dev/null 2>&1', "sh", program]
        flags = ["--headless", "--no-sandbox", "--remote-debugging-pipe", f"--user-data-dir={profile}"]
        with subprocess.Popen(command + flags, stdin=subprocess.PIPE, stdout=subprocess.PIPE) as chromium:
            try:
                check(Tab(chromium, f"http://127.0.0.1:{server.server_port}"))
            finally:
                chromium.terminate()


main()
