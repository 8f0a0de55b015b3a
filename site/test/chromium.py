"""Opens the built site in Chromium, and prints it. Stet's own page tests stop short of paper."""
import base64
import contextlib
import functools
import http.server
import json
import os
import shutil
import subprocess
import tempfile
import threading
import time

PATIENCE = 60  # In seconds.


def find_chromium():
    names = [os.environ.get("CHROME"), os.environ.get("CHROME_PATH")]
    names += ["chromium", "chromium-browser", "google-chrome"]
    found = [shutil.which(name) for name in names if name and shutil.which(name)]
    if not found:
        raise SystemExit("This test needs Chromium, on PATH or in CHROME_PATH.")
    return found[0]


class QuietFiles(http.server.SimpleHTTPRequestHandler):
    def log_message(self, *_):
        pass


class Tab:
    """Speaks the DevTools protocol, which Chromium takes on descriptors 3 and 4."""

    def __init__(self, commands, replies, address):
        self.commands, self.replies, self.address = commands, replies, address
        self.unread, self.last_id, self.session = b"", 0, {}
        target = self.call("Target.createTarget", url="about:blank")
        self.session = self.call("Target.attachToTarget", flatten=True, **target)

    def call(self, method, **params):
        self.last_id += 1
        message = {"id": self.last_id, "method": method, "params": params, **self.session}
        self.commands.write(json.dumps(message).encode() + b"\0")
        self.commands.flush()
        while True:
            while b"\0" not in self.unread:
                more = self.replies.read1()
                assert more, "Chromium has stopped"
                self.unread += more
            text, self.unread = self.unread.split(b"\0", 1)
            reply = json.loads(text)
            if reply.get("id") == self.last_id:
                assert "error" not in reply, reply
                return reply["result"]

    def evaluate(self, script):
        reply = self.call("Runtime.evaluate", expression=script, returnByValue=True, awaitPromise=True)
        assert "exceptionDetails" not in reply, reply
        return reply["result"].get("value")

    def wait_for(self, selector):
        deadline = time.monotonic() + PATIENCE
        while not self.evaluate(f"!!document.querySelector({json.dumps(selector)})"):
            assert time.monotonic() < deadline, f"{selector} never appeared"
            time.sleep(0.02)

    def open(self, project, width=1280, height=800):
        """Loads the page afresh, with this as the saved project, or with None as a first visit."""
        self.call("Emulation.setDeviceMetricsOverride", width=width, height=height, deviceScaleFactor=1, mobile=False)
        self.call("Page.navigate", url=self.address + "licenses.txt")
        self.wait_for("pre")
        self.evaluate("localStorage.clear()")
        if project:
            self.evaluate(f"localStorage.setItem('project', {json.dumps(json.dumps(project))})")
        self.call("Page.navigate", url=self.address)
        self.wait_for(".workspace")

    def click(self, label):
        buttons = "[...document.querySelectorAll('button')]"
        self.evaluate(f"{buttons}.find(it => it.textContent.trim() == {json.dumps(label)}).click()")

    def type(self, selector, text):
        """Replaces what's in a field, and stays in it."""
        field = f"document.querySelector({json.dumps(selector)})"
        self.evaluate(f"{field}.focus(); {field}.select()")
        self.call("Input.insertText", text=text)

    def print(self, width=8.5, height=11):
        """Returns a PDF. As with the browser's own menu, the page is told only by beforeprint."""
        reply = self.call("Page.printToPDF", paperWidth=width, paperHeight=height)
        return base64.b64decode(reply["data"])


@contextlib.contextmanager
def open_site(folder):
    files = functools.partial(QuietFiles, directory=folder)
    with http.server.ThreadingHTTPServer(("127.0.0.1", 0), files) as server, \
            tempfile.TemporaryDirectory(ignore_cleanup_errors=True) as profile:
        threading.Thread(target=server.serve_forever, daemon=True).start()
        flags = ["--headless", "--remote-debugging-pipe", f"--user-data-dir={profile}", "--lang=en-US"]

        # Root can't have Chromium's sandbox, and nothing but this site is opened.
        if os.geteuid() == 0 or os.environ.get("STET_NO_BROWSER_SANDBOX"):
            flags.append("--no-sandbox")

        chromium = subprocess.Popen(
            ["sh", "-c", 'exec "$@" 3<&0 4>&1 </dev/null >/dev/null 2>&1', "sh", find_chromium(), *flags],
            stdin=subprocess.PIPE,
            stdout=subprocess.PIPE,
        )
        try:
            yield Tab(chromium.stdin, chromium.stdout, f"http://127.0.0.1:{server.server_port}/")
        finally:
            chromium.terminate()
            chromium.wait()
            server.shutdown()
