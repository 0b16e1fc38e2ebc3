# Opens the built site in a real Chromium, for mishaps that a page test can't cause.
import contextlib
import functools
import http.server
import json
import os
import pathlib
import shutil
import signal
import subprocess
import tempfile
import threading
import time

# Where the page's storage puts the packet in localStorage.
packet_key = "stet-account/:unsent/packet"


class Site(http.server.SimpleHTTPRequestHandler):
    def __init__(self, *args):
        super().__init__(*args, directory=os.environ["SITE"])

    def log_message(self, *_):
        pass


# The site is served from the first time that this is asked.
@functools.cache
def site_address():
    server = http.server.ThreadingHTTPServer(("127.0.0.1", 0), Site)
    threading.Thread(target=server.serve_forever, daemon=True).start()
    return f"http://127.0.0.1:{server.server_port}/"


def new_profile():
    return tempfile.TemporaryDirectory(ignore_cleanup_errors=True)


@contextlib.contextmanager
def open_page(profile=None, first_script=""):
    """Gives a browser that has the page open. It has a new profile, unless it's given one."""
    with contextlib.nullcontext(profile) if profile else new_profile() as folder:
        with Browser(folder) as browser:
            browser.visit(first_script)
            yield browser


def expect_soon(what, read, expected, seconds=30):
    deadline = time.monotonic() + seconds
    while (found := read()) != expected:
        if time.monotonic() > deadline:
            raise SystemExit(f"{what}: expected {expected}, and found {found}")
        time.sleep(0.1)


class Browser:
    """Has one tab, and is killed without warning when its `with` ends."""

    def __init__(self, profile):
        program = os.getenv("CHROME") or os.getenv("CHROME_PATH") or shutil.which("chromium")
        if not program:
            raise SystemExit("Put chromium on the PATH, or set CHROME_PATH.")

        # Chromium takes DevTools commands on descriptor 3, and answers on 4.
        self.process = subprocess.Popen(
            ["sh", "-c", 'exec "$0" "$@" 3<&0 4>&1 >/dev/null 2>&1', program, "--headless",
             "--no-sandbox", "--disable-background-networking", "--remote-debugging-pipe",
             "--force-prefers-reduced-motion", "--window-size=1280,900",
             f"--user-data-dir={profile}"],
            stdin=subprocess.PIPE, stdout=subprocess.PIPE, start_new_session=True)
        self.session = {}
        self.downloads = pathlib.Path(profile, "downloads")

    def __enter__(self):
        return self

    def __exit__(self, *_):
        os.killpg(self.process.pid, signal.SIGKILL)
        self.process.wait()

    def call(self, method, **params):
        command = {"id": 1, "method": method, "params": params, **self.session}
        self.process.stdin.write(json.dumps(command).encode() + b"\0")
        self.process.stdin.flush()
        while "id" not in (message := self.next_message()):
            pass
        if "error" in message or "exceptionDetails" in message["result"]:
            raise SystemExit(f"{method} failed: {message}")
        return message["result"]

    def next_message(self):
        message = bytearray()
        while (byte := self.process.stdout.read(1)) != b"\0":
            if not byte:
                raise SystemExit("Chromium has gone.")
            message += byte
        return json.loads(message)

    def run(self, script):
        answer = self.call("Runtime.evaluate", expression=script, returnByValue=True)
        return answer["result"].get("value")

    def visit(self, first_script=""):
        target = self.call("Target.createTarget", url="about:blank")
        self.session = self.call("Target.attachToTarget", flatten=True, **target)
        self.call("Page.enable")
        self.call("Browser.setDownloadBehavior", behavior="allow", downloadPath=str(self.downloads))
        self.call("Page.addScriptToEvaluateOnNewDocument", source=first_script)
        self.call("Page.navigate", url=site_address())
        self.wait_for_page()

    def reload(self):
        self.run("window.isOld = true")
        self.call("Page.reload")
        self.wait_for_page()

    def wait_for_page(self):
        is_open = "!window.isOld && !!document.querySelector('#paper')"
        expect_soon("The page opened", lambda: self.run(is_open), True)

    def text(self, selector):
        return self.run(f"document.querySelector('{selector}').textContent")

    def tally(self):
        return self.text(".directions .hint")

    def sowings(self):
        return self.tally().split(" · ")[0]

    def shows(self, text):
        return text in self.run("document.body.innerText")

    def type(self, selector, text):
        self.run(f"""{{
          const field = document.querySelector('{selector}')
          field.value = '{text}'
          field.dispatchEvent(new Event('input', {{ bubbles: true }}))
        }}""")

    def click(self, label):
        buttons = "[...document.querySelectorAll('button')]"
        self.run(f"{buttons}.find(it => it.textContent.trim() == '{label}').click()")

    def undo(self, times):
        for _ in range(times):
            self.click("Undo")

    def take_download(self):
        expect_soon("The download", lambda: len(list(self.downloads.glob("*.png"))), 1, seconds=120)
        [file] = self.downloads.glob("*.png")
        contents = file.read_bytes()
        file.unlink()
        return contents

    def mouse(self, kind, x, y):
        bed = self.run("document.querySelector('#bed').getBoundingClientRect().toJSON()")
        zoom = bed["width"] / 820
        self.call("Input.dispatchMouseEvent", type=kind, button="left", clickCount=1,
                  x=bed["x"] + x * zoom, y=bed["y"] + y * zoom)

    # No frame comes between the press and the lift, so no water runs, however busy the machine is.
    def tap(self):
        self.run("""{
          const bed = document.querySelector('#bed'), { x, y } = bed.getBoundingClientRect()
          const pointer = { bubbles: true, pointerId: 1, clientX: x + 200, clientY: y + 200 }
          for (const name of ['pointerdown', 'pointerup']) {
            bed.dispatchEvent(new PointerEvent(name, pointer))
          }
        }""")

    def sow_border(self, y):
        self.mouse("mousePressed", 30, y)
        self.mouse("mouseMoved", 782, y)
        self.mouse("mouseReleased", 782, y)
