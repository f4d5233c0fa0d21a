"""Opens the built site in Chromium, with a script ahead of it that works it and reports back."""
import http.server
import json
import os
import queue
import shutil
import signal
import subprocess
import sys
import tempfile
import threading
from concurrent.futures import ThreadPoolExecutor
from pathlib import Path

SITE = Path(os.environ["SITE"])
SHARED = Path(__file__).with_name("page.js")


class Handler(http.server.SimpleHTTPRequestHandler):
    def __init__(self, *args):
        super().__init__(*args, directory=SITE)

    def do_GET(self):
        if self.path == "/":
            page = (SITE / "index.html").read_bytes()
            tag = b'<script src="/test.js"></script>'
            self.reply("text/html", page.replace(b"<script", tag + b"<script", 1))
        elif self.path == "/test.js":
            settings = f"const settings = {json.dumps(self.server.settings)};"
            parts = [settings, SHARED.read_text(), self.server.script.read_text()]

            # The function keeps these names from the page's own.
            self.reply("text/javascript", "\n".join(["(() => {", *parts, "})();"]).encode())
        else:
            super().do_GET()

    def do_POST(self):
        report = json.loads(self.rfile.read(int(self.headers["Content-Length"])))
        self.reply("text/plain", b"")
        self.server.reports.put(report)

    def reply(self, kind, body):
        self.send_response(200)
        self.send_header("Content-Type", kind)
        self.end_headers()
        self.wfile.write(body)

    def log_message(self, *_):
        pass


def run(script, address, settings=None):
    """Returns what the script posted back. It finds `settings` under that name."""
    names = [os.environ.get("CHROME"), os.environ.get("CHROME_PATH"), "chromium", "google-chrome"]
    chromium = next((name for name in names if name and shutil.which(name)), None)
    if chromium is None:
        sys.exit("This needs Chromium, on PATH or in CHROME_PATH.")

    server = http.server.ThreadingHTTPServer(("127.0.0.1", 0), Handler)
    server.script, server.settings, server.reports = script, settings, queue.Queue()
    threading.Thread(target=server.serve_forever, daemon=True).start()
    with tempfile.TemporaryDirectory(ignore_cleanup_errors=True) as profile:
        flags = ["--headless", "--no-sandbox", "--disable-gpu", "--disable-dev-shm-usage"]
        flags += ["--disable-background-networking", f"--user-data-dir={profile}"]

        # A script's presses aren't a person's, which a browser would wait for.
        flags += ["--autoplay-policy=no-user-gesture-required"]
        browser = subprocess.Popen(
            [chromium, *flags, f"http://127.0.0.1:{server.server_port}{address}"],
            stdout=subprocess.DEVNULL,
            stderr=subprocess.DEVNULL,
            start_new_session=True,
        )
        try:
            return server.reports.get(timeout=240)
        finally:
            os.killpg(browser.pid, signal.SIGKILL)
            browser.wait()


def run_with_each(script, address, choices):
    """Returns what the script posted back for each choice of settings."""
    with ThreadPoolExecutor(max_workers=4) as pool:
        return list(pool.map(lambda settings: run(script, address, settings), choices))
