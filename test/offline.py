#!/usr/bin/env python3
"""The built site opens with no connection, and still gets a new release.

A page test has no service worker, so this drives Chromium itself, over its debugging pipe.
"""
import functools
import http.server
import json
import os
import pathlib
import shutil
import signal
import subprocess
import sys
import tempfile
import threading
import time


class Host(http.server.SimpleHTTPRequestHandler):
    """Serves the site as README.md asks, or drops each request while it's away."""

    is_away = False

    def do_GET(self):
        if not Host.is_away:
            super().do_GET()

    def end_headers(self):
        self.send_header("Cache-Control", "no-cache")
        super().end_headers()

    def log_message(self, *_):
        pass


class Browser:
    def __init__(self, program, profile):
        self.process = subprocess.Popen(
            ["sh", "-c", 'exec "$@" 3<&0 4>&1 </dev/null >/dev/null 2>&1', "sh", program, "--headless",
             "--no-sandbox", "--remote-debugging-pipe", f"--user-data-dir={profile}"],
            stdin=subprocess.PIPE, stdout=subprocess.PIPE)
        self.calls = 0
        self.session = {}
        tab = self.call("Target.createTarget", url="about:blank")
        self.session = self.call("Target.attachToTarget", flatten=True, **tab)

    def __enter__(self):
        return self

    def __exit__(self, *_):
        # Chromium saves its storage and quits when the pipe closes.
        self.process.stdin.close()
        self.process.wait(30)

    def call(self, method, **params):
        self.calls += 1
        request = {"id": self.calls, "method": method, "params": params, **self.session}
        self.process.stdin.write(json.dumps(request).encode() + b"\0")
        self.process.stdin.flush()
        while True:
            text = bytearray()
            while (byte := self.process.stdout.read(1)) != b"\0":
                text += byte or sys.exit("Chromium has quit")
            reply = json.loads(text)
            if reply.get("id") == self.calls:
                return reply.get("result", {})

    def evaluate(self, code):
        reply = self.call("Runtime.evaluate", expression=code, awaitPromise=True, returnByValue=True)
        return reply.get("result", {}).get("value")

    def wait_for(self, condition):
        deadline = time.monotonic() + 30
        while self.evaluate(condition) is not True:
            if time.monotonic() > deadline:
                sys.exit(f"never true: {condition}\n{self.evaluate('document.body.innerText')}")
            time.sleep(0.1)

    def open(self, url, heading):
        self.call("Page.navigate", url=url)
        self.wait_for(f"document.querySelector('h1').innerText.startsWith('{heading}')")

    def wait_for_copy(self, title):
        self.wait_for(f"""(async () => {{
            await navigator.serviceWorker.ready
            for (const name of await caches.keys()) {{
                for (const file of await (await caches.open(name)).matchAll()) {{
                    if ((await file.text()).includes('<title>{title}')) return true
                }}
            }}
        }})()""")


def release_again(site, old_title, new_title):
    page = site / "index.html"
    page.write_text(page.read_text().replace(f"<title>{old_title}", f"<title>{new_title}"))

    # The host compares dates only to the second.
    os.utime(page, (time.time() + 2, time.time() + 2))


def main(folder):
    names = [os.environ.get("CHROME"), os.environ.get("CHROME_PATH"), "chromium", "google-chrome"]
    program = next(filter(None, (shutil.which(name) for name in names if name)), None)
    if program is None:
        sys.exit("this needs Chromium")

    site = shutil.copytree(os.environ["SITE"], folder / "site")
    host = http.server.ThreadingHTTPServer(("127.0.0.1", 0), functools.partial(Host, directory=site))
    threading.Thread(target=host.serve_forever, daemon=True).start()
    url = f"http://127.0.0.1:{host.server_port}/"

    with Browser(program, folder / "profile") as browser:
        browser.open(url, "Plan the day")
        browser.wait_for_copy("Survey")
        browser.evaluate("""[...document.querySelectorAll('button')]
            .find(button => button.innerText.includes('Start the day')).click()""")
        browser.wait_for("document.querySelector('h1').innerText.startsWith('Flight day')")

    Host.is_away = True
    with Browser(program, folder / "profile") as browser:
        for path in ["", "index.html", "?from=home-screen"]:
            browser.open(url + path, "Flight day")

        release_again(site, "Survey", "Newer")
        Host.is_away = False
        browser.open(url, "Flight day")
        browser.wait_for("document.title.startsWith('Newer')")
        browser.wait_for_copy("Newer")

    Host.is_away = True
    with Browser(program, folder / "profile") as browser:
        browser.open(url, "Flight day")
        browser.wait_for("document.title.startsWith('Newer')")


if __name__ == "__main__":
    signal.alarm(240)
    with tempfile.TemporaryDirectory(ignore_cleanup_errors=True) as scratch:
        main(pathlib.Path(scratch))
