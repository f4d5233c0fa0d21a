"""Opens the built site in Chromium, with a script ahead of it that stands in for a sound card."""
import base64
import http.server
import json
import os
import queue
import shutil
import signal
import subprocess
import sys
import tempfile
import threading
from concurrent.futures import ThreadPoolExecutor
from pathlib import Path

SITE = Path(os.environ["SITE"])


def link(stalls, tarps=(), tuning=0, easing=0, tempo=100):
    """Each tarp is its terrace, left, width and lip. Either all have two bars too, or none has."""
    stall_bytes = [".bizrcj".index(letter) for letter in "".join(stalls).ljust(96, ".")]
    version = 2 if any(len(tarp) == 6 for tarp in tarps) else 1
    tarp_bytes = [byte for tarp in tarps for byte in tarp]
    code = bytes([version, tuning, easing, tempo, *stall_bytes, *tarp_bytes, 255])
    return "/#" + base64.urlsafe_b64encode(code).decode().rstrip("=")


class Handler(http.server.SimpleHTTPRequestHandler):
    def __init__(self, *args):
        super().__init__(*args, directory=SITE)

    def do_GET(self):
        if self.path == "/":
            page = (SITE / "index.html").read_bytes()
            tag = b'<script src="/card.js"></script>'
            self.reply("text/html", page.replace(b"<script", tag + b"<script", 1))
        elif self.path == "/card.js":
            card = f"const soundCard = {json.dumps(self.server.card)};\n"
            self.reply("text/javascript", card.encode() + self.server.script.read_bytes())
        else:
            super().do_GET()

    def do_POST(self):
        report = json.loads(self.rfile.read(int(self.headers["Content-Length"])))
        self.reply("text/plain", b"")
        self.server.reports.put(report)

    def reply(self, kind, body):
        self.send_response(200)
        self.send_header("Content-Type", kind)
        self.end_headers()
        self.wfile.write(body)

    def log_message(self, *_):
        pass


def run(script, address, card):
    names = [os.environ.get("CHROME"), os.environ.get("CHROME_PATH"), "chromium", "google-chrome"]
    chromium = next((name for name in names if name and shutil.which(name)), None)
    if chromium is None:
        sys.exit("This needs Chromium, on PATH or in CHROME_PATH.")

    server = http.server.ThreadingHTTPServer(("127.0.0.1", 0), Handler)
    server.script, server.card, server.reports = script, card, queue.Queue()
    threading.Thread(target=server.serve_forever, daemon=True).start()
    with tempfile.TemporaryDirectory(ignore_cleanup_errors=True) as profile:
        flags = ["--headless", "--no-sandbox", "--disable-gpu", "--disable-dev-shm-usage"]
        flags += ["--disable-background-networking", f"--user-data-dir={profile}"]

        # A script's presses aren't a person's, which a browser would wait for.
        flags += ["--autoplay-policy=no-user-gesture-required"]
        browser = subprocess.Popen(
            [chromium, *flags, f"http://127.0.0.1:{server.server_port}{address}"],
            stdout=subprocess.DEVNULL,
            stderr=subprocess.DEVNULL,
            start_new_session=True,
        )
        try:
            return server.reports.get(timeout=240)
        finally:
            os.killpg(browser.pid, signal.SIGKILL)
            browser.wait()


def run_on_each(script, address, cards):
    """Returns what the script posted back for each card."""
    with ThreadPoolExecutor(max_workers=4) as pool:
        return list(pool.map(lambda card: run(script, address, card), cards))
