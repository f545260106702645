"""Serves the built site on the loopback address, and drives it in a headless Chromium."""
import contextlib
import functools
import http.server
import json
import os
import pathlib
import shutil
import signal
import subprocess
import tempfile
import threading
import time


class Tab:
    def __init__(self, browser, downloads):
        self.browser, self.downloads = browser, downloads
        self.unread, self.last_id, self.session = b"", 0, {}
        self.call("Browser.setDownloadBehavior", behavior="allow", downloadPath=str(downloads))
        target = self.call("Target.createTarget", url="about:blank")
        self.session = self.call("Target.attachToTarget", flatten=True, **target)
        self.call("Inspector.enable")

    def call(self, method, **params):
        self.last_id += 1
        request = {"id": self.last_id, "method": method, "params": params, **self.session}
        self.browser.stdin.write(json.dumps(request).encode() + b"\0")
        self.browser.stdin.flush()
        while (reply := self.next_message()).get("id") != self.last_id:
            assert reply.get("method") != "Inspector.targetCrashed", "the tab crashed"
        assert "error" not in reply, reply
        return reply["result"]

    def next_message(self):
        while b"\0" not in self.unread:
            more = self.browser.stdout.read1()
            assert more, "Chromium has gone"
            self.unread += more
        message, self.unread = self.unread.split(b"\0", 1)
        return json.loads(message)

    def run(self, function, *arguments):
        expression = f"({function})(...{json.dumps(arguments)})"
        reply = self.call("Runtime.evaluate", expression=expression, returnByValue=True, userGesture=True)
        assert "exceptionDetails" not in reply, reply
        return reply["result"].get("value")

    def texts(self, selector):
        return self.run("s => [...document.querySelectorAll(s)].map(e => e.textContent.trim())", selector)

    def wait_for(self, selector):
        return wait_until(lambda: self.texts(selector))

    def click(self, selector, text):
        position = self.wait_for(selector).index(text)
        self.run("(s, i) => document.querySelectorAll(s)[i].click()", selector, position)

    def paste(self, selector, text):
        self.wait_for(selector)
        self.run("""(s, text) => {
            document.querySelector(s).value = text
            document.querySelector(s).dispatchEvent(new Event("input", { bubbles: true }))
        }""", selector, text)

    def choose(self, label, value):
        selector = f"select[aria-label='{label}']"
        self.paste(selector, value)
        self.run("s => document.querySelector(s).dispatchEvent(new Event('change', { bubbles: true }))", selector)

    def downloaded(self, name):
        file = self.downloads / name
        wait_until(lambda: file.exists() and file.stat().st_size > 0)
        return file.read_text(encoding="utf-8-sig")


def wait_until(question):
    while not (answer := question()):
        time.sleep(0.1)
    return answer


class QuietFiles(http.server.SimpleHTTPRequestHandler):
    def log_message(self, *_):
        pass


def give_up(*_):
    raise TimeoutError("the page took too long")


@contextlib.contextmanager
def open_site(seconds):
    """Gives a tab that shows the site in $SITE. Whatever still waits after `seconds` fails."""
    signal.signal(signal.SIGALRM, give_up)
    signal.alarm(seconds)
    files = functools.partial(QuietFiles, directory=os.environ["SITE"])
    server = http.server.ThreadingHTTPServer(("127.0.0.1", 0), files)
    threading.Thread(target=server.serve_forever, daemon=True).start()

    folder = pathlib.Path(tempfile.mkdtemp())
    command = [os.environ.get("CHROME_PATH", "chromium"), "--headless", "--remote-debugging-pipe"]
    command += ["--disable-background-networking", "--disable-dev-shm-usage", f"--user-data-dir={folder}"]
    if os.getuid() == 0:
        command.append("--no-sandbox")  # Chromium has no sandbox for root.

    # Chromium reads its orders from descriptor 3, and answers on 4.
    browser = subprocess.Popen(
        ["sh", "-c", 'exec "$@" 3<&0 4>&1 >/dev/null 2>&1', "sh", *command],
        stdin=subprocess.PIPE, stdout=subprocess.PIPE, start_new_session=True,
    )
    try:
        tab = Tab(browser, folder / "downloads")
        tab.call("Page.navigate", url=f"http://127.0.0.1:{server.server_port}/")
        yield tab
    finally:
        os.killpg(browser.pid, signal.SIGKILL)
        browser.wait()
        shutil.rmtree(folder, ignore_errors=True)
