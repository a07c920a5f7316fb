"""What the scripts share: the built page, open in Chromium with a real clock."""
import contextlib
import fcntl
import functools
import http.server
import json
import os
import shutil
import subprocess
import sys
import tempfile
import threading
import time


class Page:
    """A tab in headless Chromium, driven through the DevTools pipe."""

    def __init__(self, chromium, profile, address):
        self.address = address
        commands, self.to_browser = os.pipe()
        from_browser, replies = os.pipe()

        def connect():
            ends = [fcntl.fcntl(end, fcntl.F_DUPFD, 10) for end in (commands, replies)]
            os.dup2(ends[0], 3)
            os.dup2(ends[1], 4)

        flags = ["--headless", "--no-sandbox", "--remote-debugging-pipe", "--window-size=1400,900"]
        self.process = subprocess.Popen(
            [chromium, *flags, f"--user-data-dir={profile}"],
            preexec_fn=connect, close_fds=False, stderr=subprocess.DEVNULL,
        )
        os.close(replies)
        self.from_browser, self.unread, self.session = from_browser, b"", {}
        target = self.call("Target.createTarget", url="about:blank")
        self.session = self.call("Target.attachToTarget", flatten=True, **target)

    def call(self, method, **params):
        request = {"id": 1, "method": method, "params": params, **self.session}
        os.write(self.to_browser, json.dumps(request).encode() + b"\0")
        while True:
            while b"\0" not in self.unread:
                self.unread += os.read(self.from_browser, 1 << 16) or sys.exit("Chromium quit")
            text, self.unread = self.unread.split(b"\0", 1)
            if "id" in (reply := json.loads(text)):
                return reply.get("result", {})

    def run(self, script):
        return self.call("Runtime.evaluate", expression=script).get("result", {}).get("value")

    def open(self, tree):
        """Loads the page with this tree saved in it."""
        self.run("document.body.replaceChildren()")  # Nothing is read from the last tree's page.
        saving = f"localStorage.mirrors = {json.dumps(json.dumps(tree))}"
        self.call("Page.enable")
        self.call("Page.addScriptToEvaluateOnNewDocument", source=saving)
        self.call("Page.navigate", url=self.address)

    def text(self, selector):
        """Waits for an element, and returns its text."""
        began = time.time()
        while not (found := self.run(f"document.querySelector('{selector}')?.textContent")):
            assert time.time() - began < 240, f"{selector} never appeared"
            time.sleep(0.05)
        print(f"{time.time() - began:5.1f} s until {found!r}")
        return found

    def texts(self, rows, parts):
        """For each of the rows, the texts of its parts."""
        return json.loads(self.run(
            f"JSON.stringify([...document.querySelectorAll('{rows}')]"
            f".map(row => [...row.querySelectorAll('{parts}')].map(part => part.textContent)))"
        ))

    def close(self):
        self.process.terminate()
        self.process.wait()


class QuietFiles(http.server.SimpleHTTPRequestHandler):
    def log_message(self, *_):
        pass


@contextlib.contextmanager
def built_page():
    """Serves the folder that SITE names. Without Chromium, this skips the script."""
    chromium = os.environ.get("CHROME_PATH") or shutil.which("chromium")
    if not chromium:
        with open(os.environ["SKIP_FILE"], "w") as reason:
            reason.write("Chromium isn't installed.")
        sys.exit()

    files = functools.partial(QuietFiles, directory=os.environ["SITE"])
    server = http.server.ThreadingHTTPServer(("127.0.0.1", 0), files)
    with tempfile.TemporaryDirectory(ignore_cleanup_errors=True) as profile:
        page = Page(chromium, profile, f"http://127.0.0.1:{server.server_port}/")
        threading.Thread(target=server.serve_forever, daemon=True).start()
        try:
            yield page
        finally:
            page.close()


def minutes_in(span):
    words = span.split()
    return sum(int(n) * {"h": 60, "min": 1}[unit] for n, unit in zip(words[::2], words[1::2]))
