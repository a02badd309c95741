"""Drives the built site in Chromium, for what a page test can't set up or see."""
import base64
import contextlib
import functools
import http.server
import json
import os
import shutil
import struct
import subprocess
import tempfile
import threading
import time
import zlib


class QuietHandler(http.server.SimpleHTTPRequestHandler):
    def log_message(self, *_):
        pass


class Tab:
    def __init__(self, process, origin):
        self.process, self.origin = process, origin
        self.unread, self.sent, self.session = b"", 0, {}
        target = self.call("Target.createTarget", url="about:blank")
        self.session = self.call("Target.attachToTarget", flatten=True, **target)
        self.call("Page.enable")

    def call(self, method, **params):
        self.sent += 1
        request = {"id": self.sent, "method": method, "params": params, **self.session}
        self.process.stdin.write(json.dumps(request).encode() + b"\0")
        self.process.stdin.flush()
        while True:
            while b"\0" not in self.unread:
                more = self.process.stdout.read1()
                assert more, "Chromium has stopped"
                self.unread += more
            message, self.unread = self.unread.split(b"\0", 1)
            reply = json.loads(message)
            if reply.get("id") == self.sent:
                assert "error" not in reply, reply
                return reply["result"]

    def run(self, script):
        reply = self.call("Runtime.evaluate", expression=script, returnByValue=True, awaitPromise=True)
        assert "exceptionDetails" not in reply, reply
        return reply["result"].get("value")

    def wait_for(self, condition):
        deadline = time.monotonic() + 60
        while not self.run(f"Boolean({condition})"):
            assert time.monotonic() < deadline, f"it never came true that {condition}"
            time.sleep(0.05)

    def visit(self, address):
        self.call("Page.navigate", url=self.origin + address)
        self.wait_for("document.querySelector('.house')")

    def click(self, label):
        control = f"""[...document.querySelectorAll('button, [role=button]')]
            .find(it => (it.ariaLabel ?? it.textContent.trim()) == {json.dumps(label)})"""
        self.wait_for(control)
        self.run(control + ".dispatchEvent(new MouseEvent('click', {bubbles: true}))")

    def pixels(self, box):
        """The colors in a box of the window, as rows of (red, green, blue)."""
        picture = self.call("Page.captureScreenshot", clip={**box, "scale": 1}, optimizeForSpeed=True)
        return read_png(base64.b64decode(picture["data"]))


def read_png(file):
    width, height, depth, kind = struct.unpack(">IIBB", file[16:26])
    assert depth == 8
    step, at, packed = {2: 3, 6: 4}[kind], 8, b""
    while at < len(file):
        size, name = struct.unpack(">I4s", file[at:at + 8])
        if name == b"IDAT":
            packed += file[at + 8:at + 8 + size]
        at += size + 12

    data, stride = zlib.decompress(packed), width * step + 1
    rows, above = [], [0] * (step + stride)
    for y in range(height):
        method, row = data[y * stride], [0] * step
        for i, byte in enumerate(data[y * stride + 1:(y + 1) * stride]):
            left, up, corner = row[i], above[i + step], above[i]
            nearest = min(left, up, corner, key=lambda it: abs(left + up - corner - it))
            row.append((byte + [0, left, up, (left + up) // 2, nearest][method]) % 256)
        rows.append([tuple(row[i:i + 3]) for i in range(step, len(row), step)])
        above = row
    return rows


@contextlib.contextmanager
def open_tab():
    program = os.environ.get("CHROME") or os.environ.get("CHROME_PATH") or shutil.which("chromium")
    assert program, "this test needs Chromium"
    handler = functools.partial(QuietHandler, directory=os.environ["SITE"])
    server = http.server.ThreadingHTTPServer(("127.0.0.1", 0), handler)
    threading.Thread(target=server.serve_forever, daemon=True).start()
    with tempfile.TemporaryDirectory(ignore_cleanup_errors=True) as profile:
        flags = ["--headless", "--mute-audio", "--remote-debugging-pipe", f"--user-data-dir={profile}"]

        # Chromium won't start as root with its sandbox on.
        if os.geteuid() == 0:
            flags.append("--no-sandbox")

        # It talks on descriptors 3 and 4, and quits when they're closed.
        command = ["sh", "-c", 'exec "$@" 3<&0 4>&1 >/dev/null 2>&1', "sh", program, *flags]
        with subprocess.Popen(command, stdin=subprocess.PIPE, stdout=subprocess.PIPE) as process:
            yield Tab(process, f"http://127.0.0.1:{server.server_port}")
