"""Drives Chromium on the built site, for what test_tabs can't do: the browser's history, a thumb's
width and forced colors. The page's frames come only when a check asks for them."""
import contextlib
import fcntl
import functools
import http.server
import json
import os
import shutil
import signal
import subprocess
import sys
import tempfile
import threading
import time

FRAMES_ON_DEMAND = """
  let now = 0, waiting = [];
  window.requestAnimationFrame = callback => waiting.push(callback);
  window.playFrames = async (count, milliseconds) => {
    for (let frame = 0; frame < count; frame++) {
      now += milliseconds;
      for (const callback of waiting.splice(0)) callback(now);
      await new Promise(resolve => setTimeout(resolve));
    }
  };
  addEventListener("pageshow", event => { window.wasKeptAlive = event.persisted; });
"""


class Site(http.server.SimpleHTTPRequestHandler):
    def do_GET(self):
        if self.path != "/elsewhere":
            return super().do_GET()
        self.send_response(200)
        self.send_header("Content-Type", "text/html")
        self.end_headers()
        self.wfile.write(b"<!doctype html><title>Elsewhere</title>")

    def log_message(self, *_):
        pass


@contextlib.contextmanager
def browser():
    program = os.environ.get("CHROME") or os.environ.get("CHROME_PATH") or shutil.which("chromium")
    if not program:
        sys.exit("Chromium wasn't found. Put it on PATH, or set CHROME_PATH.")

    # A check that hangs still ends, and takes the browser with it.
    signal.signal(signal.SIGALRM, lambda *_: sys.exit("This took over ten minutes."))
    signal.alarm(600)
    handler = functools.partial(Site, directory=os.environ["SITE"])
    server = http.server.ThreadingHTTPServer(("127.0.0.1", 0), handler)
    threading.Thread(target=server.serve_forever, daemon=True).start()
    with tempfile.TemporaryDirectory(ignore_cleanup_errors=True) as profile:
        started = Browser(program, profile, f"http://127.0.0.1:{server.server_port}")
        try:
            yield started
        finally:
            os.killpg(started.process.pid, signal.SIGKILL)
            started.process.wait()


class Browser:
    def __init__(self, program, profile, address):
        (its_input, self.requests), (self.replies, its_output) = os.pipe(), os.pipe()

        # Chromium reads its requests from descriptor 3, and replies on 4.
        def connect():
            ends = [fcntl.fcntl(end, fcntl.F_DUPFD, 10) for end in (its_input, its_output)]
            os.dup2(ends[0], 3)
            os.dup2(ends[1], 4)

        flags = ["--headless", "--no-sandbox", "--disable-gpu", "--disable-background-networking"]
        self.process = subprocess.Popen(
            [program, *flags, "--remote-debugging-pipe", f"--user-data-dir={profile}"],
            preexec_fn=connect, close_fds=False, start_new_session=True,
            stdout=subprocess.DEVNULL, stderr=subprocess.DEVNULL)
        os.close(its_input)
        os.close(its_output)
        self.address, self.unread, self.calls = address, b"", 0

    def call(self, method, session=None, **params):
        self.calls += 1
        request = {"id": self.calls, "method": method, "params": params}
        if session:
            request["sessionId"] = session
        os.write(self.requests, json.dumps(request).encode() + b"\0")
        while True:
            while b"\0" not in self.unread:
                more = os.read(self.replies, 1 << 20)
                assert more, "Chromium has gone"
                self.unread += more
            text, self.unread = self.unread.split(b"\0", 1)
            reply = json.loads(text)
            if reply.get("id") == self.calls:
                if "error" in reply:
                    raise RuntimeError(f"{method}: {reply['error']}")
                return reply["result"]


class Tab:
    """The page, with the first telling kept at so many meetings, or with nothing kept."""

    def __init__(self, browser, width, height, meetings=None, is_touched=False):
        self.browser = browser
        self.target = browser.call("Target.createTarget", url="about:blank")["targetId"]
        attached = browser.call("Target.attachToTarget", targetId=self.target, flatten=True)
        self.session = attached["sessionId"]
        self.call("Page.enable")
        self.call("Page.addScriptToEvaluateOnNewDocument", source=f"{{{FRAMES_ON_DEMAND}}}")
        self.call("Emulation.setDeviceMetricsOverride",
                  width=width, height=height, deviceScaleFactor=1, mobile=is_touched)
        self.call("Emulation.setTouchEmulationEnabled", enabled=is_touched)
        self.visit("/elsewhere")
        self.keep(meetings)
        self.visit("/")

    def __enter__(self):
        return self

    def __exit__(self, *_):
        self.browser.call("Target.closeTarget", targetId=self.target)

    def call(self, method, **params):
        return self.browser.call(method, self.session, **params)

    def run(self, script):
        reply = self.call("Runtime.evaluate", expression=script, awaitPromise=True, returnByValue=True)
        assert "exceptionDetails" not in reply, reply
        return reply["result"].get("value")

    def keep(self, meetings):
        story = {"telling": "first", "twist": "clockwise", "meetings": meetings, "is_rising": False}
        self.run("localStorage.clear()" if meetings is None
                 else f"localStorage.story = {json.dumps(json.dumps(story))}")

    def visit(self, path):
        self.run("window.isLeft = true")
        self.call("Page.navigate", url=self.browser.address + path)
        self.arrive(path, "!window.isLeft")

    def go(self, steps, path):
        """Goes forward or back in the history, which should lead to `path`."""
        history = self.call("Page.getNavigationHistory")
        entry = history["entries"][history["currentIndex"] + steps]
        self.call("Page.navigateToHistoryEntry", entryId=entry["id"])
        self.arrive(path, "true")

    def arrive(self, path, condition):
        is_drawn = "!!document.querySelector('canvas')" if path == "/" else "true"
        has_arrived = (f"location.pathname == '{path}' && document.readyState == 'complete'"
                       f" && 'wasKeptAlive' in window && {is_drawn} && {condition}")
        while True:
            # A page that's being left can't answer.
            with contextlib.suppress(RuntimeError):
                if self.run(has_arrived):
                    break
            time.sleep(0.02)
        if path == "/":
            self.run("playFrames(3, 0)")

    def play(self, seconds):
        self.run(f"playFrames({round(seconds * 5)}, 200)")

    def key(self, is_down):
        self.call("Input.dispatchKeyEvent", type="rawKeyDown" if is_down else "keyUp",
                  key="ArrowLeft", code="ArrowLeft", windowsVirtualKeyCode=37)

    def mouse(self, kind, x, y, **more):
        self.call("Input.dispatchMouseEvent", type=kind, x=x, y=y, **more)

    def touch(self, kind, *point, radius=1):
        points = [{"x": point[0], "y": point[1], "radiusX": radius, "radiusY": radius}] if point else []
        self.call("Input.dispatchTouchEvent", type=kind, touchPoints=points)

    def headline(self):
        return self.run("document.querySelector('.headline').textContent")

    def is_marker_at(self, x, y):
        """Whether the track's green marker is at this point of the window. The color is
        `marker_color` in site/src/gestures.tests, which a script can't import."""
        return [47, 165, 131] == self.run(f"""{{
          const canvas = document.querySelector("canvas"), box = canvas.getBoundingClientRect();
          [...canvas.getContext("2d").getImageData({x} - box.x, {y} - box.y, 1, 1).data.slice(0, 3)]
        }}""")


def report(failures):
    for failure in failures:
        print("failed:", failure)
    sys.exit(1 if failures else 0)
