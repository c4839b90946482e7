#!/usr/bin/env python3
"""Runs each .js file in this folder inside the built page, for what a page test can't reach.

Each but helpers.js is a module whose default export throws if its check fails. An argument names
another folder.
"""
import http.server
import os
import pathlib
import queue
import shutil
import subprocess
import sys
import tempfile
import threading

SITE = pathlib.Path(os.environ["SITE"])
HELPERS = pathlib.Path(__file__).with_name("helpers.js")
SECONDS_ALLOWED = 120
RUNNER = """
const report = text => fetch("/report", { method: "POST", body: text });
import("/test/check.js").then(check => check.default()).then(() => report("passed"), report);
"""


def serve(check, reports):
    page = (SITE / "index.html").read_text() + '<script type="module" src="/runner.js"></script>'
    added = {
        "/": ("text/html", page),
        "/runner.js": ("text/javascript", RUNNER),
        "/test/check.js": ("text/javascript", check.read_text()),
        "/test/helpers.js": ("text/javascript", HELPERS.read_text()),
    }

    class Handler(http.server.SimpleHTTPRequestHandler):
        def __init__(self, *arguments):
            super().__init__(*arguments, directory=SITE)

        def do_GET(self):
            if self.path in added:
                self.reply(*added[self.path])
            else:
                super().do_GET()

        def do_POST(self):
            report = self.rfile.read(int(self.headers["Content-Length"])).decode()
            self.reply("text/plain", "")
            reports.put(report)

        def reply(self, content_type, text):
            self.send_response(200)
            self.send_header("Content-Type", content_type)
            self.end_headers()
            self.wfile.write(text.encode())

        def log_message(self, *_):
            pass

    server = http.server.ThreadingHTTPServer(("127.0.0.1", 0), Handler)
    threading.Thread(target=server.serve_forever, daemon=True).start()
    return server


# It's found, and sandboxed or not, by the same settings as for Stet's page tests.
def start_chromium(address, profile):
    program = os.getenv("CHROME") or os.getenv("CHROME_PATH") or shutil.which("chromium")
    flags = [
        "--headless",
        "--disable-background-networking",
        f"--user-data-dir={profile}",
        # A canvas that's read back may leave the GPU, which would change its pixels a little.
        "--disable-gpu",
        # A script's key presses don't count as the gesture that sound needs.
        "--autoplay-policy=no-user-gesture-required",
    ]
    if os.getenv("STET_NO_BROWSER_SANDBOX") == "1":
        flags.append("--no-sandbox")
    command = [program or "google-chrome", *flags, address]
    return subprocess.Popen(command, stdout=subprocess.DEVNULL, stderr=subprocess.DEVNULL)


def run(check):
    reports = queue.Queue()
    server = serve(check, reports)
    with tempfile.TemporaryDirectory(ignore_cleanup_errors=True) as profile:
        browser = start_chromium(f"http://127.0.0.1:{server.server_port}/", profile)
        try:
            return reports.get(timeout=SECONDS_ALLOWED)
        except queue.Empty:
            return "the page never answered"
        finally:
            browser.terminate()
            browser.wait()
            server.shutdown()


folder = pathlib.Path(sys.argv[1]) if len(sys.argv) > 1 else pathlib.Path(__file__).parent
checks = [file for file in sorted(folder.glob("*.js")) if file.name != HELPERS.name]
outcomes = {check.name: run(check) for check in checks}
for name, outcome in outcomes.items():
    print(f"{name}: {outcome}")
sys.exit(0 if set(outcomes.values()) == {"passed"} else 1)
