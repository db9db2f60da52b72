#!/usr/bin/env python3
"""Tries what a page test can't stage: a killed browser, a hung tab, a real quota, a refused lock,
moves that the browser has joined, and a button whose release the page never hears of.

Run it from the project's top. It takes over a minute, and needs `chromium` and a free port 8080.
"""
import contextlib
import fcntl
import json
import math
import os
import re
import signal
import subprocess
import tempfile
import time
import urllib.request

ADDRESS = "http://127.0.0.1:8080/"
TIME_LIMIT = ["timeout", "300"]
SOFTWARE_GPU = [
    "--enable-unsafe-webgpu", "--use-webgpu-adapter=swiftshader", "--use-angle=swiftshader",
    "--enable-features=Vulkan", "--use-vulkan=swiftshader",
]

# Places in the window, in pixels.
BREAST, LEFT_FEATHER, RIGHT_FEATHER, WALL = (260, 190), (200, 120), (320, 120), (500, 20)

# How many flakes one tap of the lamp cures at BREAST.
CURED_BY_BREAST_TAP = 1107


def wait_until(what, is_so, seconds=60):
    end = time.monotonic() + seconds
    while not is_so():
        assert time.monotonic() < end, f"expected {what}"
        time.sleep(0.5)


@contextlib.contextmanager
def running(command, **options):
    """Kills the command and its children at the end, with no chance to tidy up."""
    process = subprocess.Popen(
        TIME_LIMIT + command, start_new_session=True, stderr=subprocess.DEVNULL, **options
    )
    try:
        yield
    finally:
        os.killpg(process.pid, signal.SIGKILL)
        process.wait()


class Page:
    """The page in a tab of Chromium, which is driven by its DevTools protocol."""

    def __init__(self, commands, replies):
        self.commands, self.replies, self.count, self.unread = commands, replies, 0, b""
        self.session = {}
        target = self.call("Target.createTarget", url="about:blank")
        self.session = self.call("Target.attachToTarget", flatten=True, **target)
        self.call(
            "Emulation.setDeviceMetricsOverride",
            width=520, height=400, deviceScaleFactor=0.25, mobile=False,
        )
        self.call("Page.navigate", url=ADDRESS)
        wait_until("the day to begin", lambda: re.search(r"09:[1-5]0", self.text()))
        self.call("Input.dispatchKeyEvent", type="keyDown", key="l")

    def call(self, method, **params):
        self.count += 1
        message = {"id": self.count, "method": method, "params": params, **self.session}
        os.write(self.commands, json.dumps(message).encode() + b"\0")
        while True:
            while b"\0" not in self.unread:
                more = os.read(self.replies, 1 << 20)
                assert more, "Chromium has gone"
                self.unread += more
            reply, self.unread = self.unread.split(b"\0", 1)
            if json.loads(reply).get("id") == self.count:
                return json.loads(reply)["result"]

    def run(self, script):
        return self.call("Runtime.evaluate", expression=script)["result"].get("value")

    def text(self):
        return self.run("document.body?.innerText") or ""

    def cured_count(self):
        return int(re.search(r"([\d,]+) cured", self.text())[1].replace(",", ""))

    def clock(self):
        return self.run("document.querySelector('time').innerText")

    def pixel_of(self, x, y):
        """Where a place is in the window, given in radii of the fan from its hub."""
        width, height = map(float, self.run("""{
          const box = document.querySelector("canvas").getBoundingClientRect();
          `${box.width} ${box.height}`
        }""").split())
        scale = min(width / 2.56, height / 1.92)
        return width / 2 + x * scale, height / 2 + (y + 0.31) * scale

    def mouse(self, event, place, button="left", **held):
        self.call(
            "Input.dispatchMouseEvent",
            type=event, x=place[0], y=place[1], button=button, clickCount=1, **held,
        )

    def tap(self, place):
        for event in ["mousePressed", "mouseReleased"]:
            self.mouse(event, place)


@contextlib.contextmanager
def page_with_lamp(profile):
    (commands_in, commands), (replies, replies_out) = os.pipe(), os.pipe()

    def connect_pipes():
        ends = [fcntl.fcntl(end, fcntl.F_DUPFD, 20) for end in (commands_in, replies_out)]
        os.dup2(ends[0], 3)
        os.dup2(ends[1], 4)

    command = [
        "chromium", "--headless", "--no-sandbox", "--remote-debugging-pipe",
        "--disable-background-networking", f"--user-data-dir={profile}", *SOFTWARE_GPU,
    ]
    with running(command, preexec_fn=connect_pipes, close_fds=False):
        os.close(replies_out)
        yield Page(commands, replies)


def a_killed_browser_keeps_a_lamp_stroke(profile):
    with page_with_lamp(profile) as page:
        page.mouse("mousePressed", BREAST)
        time.sleep(5)
    with page_with_lamp(profile) as page:
        wait_until("the stroke to be back", lambda: page.cured_count() > 900, seconds=10)


def a_hung_tab_is_reported_and_nothing_is_saved_up(profile):
    with page_with_lamp(profile) as page:
        page.tap(BREAST)
        wait_until("the lamp to work", lambda: page.cured_count() > 900)
        one_tap = page.cured_count()

        # This takes the turn as another tab would, and then doesn't listen.
        page.run("""
          new BroadcastChannel("peacock").postMessage("wanted");
          navigator.locks.request("peacock", () => new Promise(done => window.recover = done));
        """)
        wait_until("the turn to pass", lambda: page.run("'recover' in window"))
        page.tap(LEFT_FEATHER)
        wait_until("a warning", lambda: "isn't answering" in page.text(), seconds=15)

        page.run("recover()")
        time.sleep(5)
        assert page.cured_count() == one_tap
        page.tap(RIGHT_FEATHER)
        wait_until("the lamp to work again", lambda: page.cured_count() > one_tap)


def expect_a_tap_to_be_kept_later(profile, fail, recover):
    with page_with_lamp(profile) as page:
        fail(page)
        page.tap(BREAST)
        wait_until("a failure", lambda: "Not kept" in page.text() and page.cured_count() > 900)
        time.sleep(12)
        assert "Not kept" in page.text()
        recover(page)
        wait_until("the work to be kept", lambda: "Not kept" not in page.text(), seconds=10)
        assert "can't keep" not in page.text()
        cured = page.cured_count()
    with page_with_lamp(profile) as page:
        wait_until("the tap to be back", lambda: page.cured_count() == cured, seconds=10)


def work_is_kept_once_the_quota_has_room(profile):
    def set_quota(page, **size):
        page.call("Storage.overrideQuotaForOrigin", origin=ADDRESS.rstrip("/"), **size)

    expect_a_tap_to_be_kept_later(profile, lambda page: set_quota(page, quotaSize=1), set_quota)


def work_is_kept_once_the_lock_is_granted(profile):
    def refuse(page):
        page.run("""
          navigator.locks.request = () => Promise.reject(new DOMException("", "SecurityError"));
          new BroadcastChannel("peacock").postMessage("wanted");
        """)
        time.sleep(2)

    expect_a_tap_to_be_kept_later(
        profile, refuse, lambda page: page.run("delete navigator.locks.request")
    )


def a_fill_follows_moves_that_were_joined(profile):
    with page_with_lamp(profile) as page:
        page.call("Input.dispatchKeyEvent", type="keyDown", key="g")
        wait_until("Fill's choices", lambda: "All alike" in page.text())
        pupil, vane = page.pixel_of(0, -0.86), page.pixel_of(0, -0.98)

        # The pointer goes up to the vane and back to the pupil in one event.
        page.mouse("mousePressed", pupil)
        page.run("""{
          const move = ([clientX, clientY], coalescedEvents = []) => new PointerEvent(
            "pointermove", {clientX, clientY, coalescedEvents, pointerId: 1, buttons: 1, bubbles: true}
          );
          const [pupil, vane] = %s;
          document.querySelector("canvas").dispatchEvent(move(pupil, [move(vane), move(pupil)]));
        }""" % json.dumps([pupil, vane]))
        page.mouse("mouseReleased", pupil)
        wait_until("the fill", lambda: " filled" in page.text())
        assert "3,178 filled" in page.text(), page.text()


def expect_the_lamp_to_be_let_go(profile, let_go):
    """`let_go` returns the buttons that are still down."""
    with page_with_lamp(profile) as page:
        page.mouse("mousePressed", BREAST)
        time.sleep(3)
        buttons = let_go(page)
        for place in [LEFT_FEATHER, RIGHT_FEATHER]:
            page.mouse("mouseMoved", place, button="none", buttons=buttons)
            time.sleep(1)

        # The count only catches up when a stroke ends, and this one cures nothing.
        page.tap(WALL)
        time.sleep(5)
        assert page.cured_count() == CURED_BY_BREAST_TAP, page.cured_count()
        page.tap(RIGHT_FEATHER)
        wait_until("the next click to cure", lambda: page.cured_count() > CURED_BY_BREAST_TAP)


def a_mouse_with_no_button_down_has_no_lamp(profile):
    expect_the_lamp_to_be_let_go(profile, lambda page: 0)


def a_mouse_with_only_its_other_button_down_has_no_lamp(profile):
    def swap_buttons(page):
        page.mouse("mousePressed", BREAST, button="right", buttons=3)
        page.mouse("mouseReleased", BREAST, buttons=2)
        return 2

    expect_the_lamp_to_be_let_go(profile, swap_buttons)


def a_mouse_that_was_let_go_in_another_tab_has_no_lamp(profile):
    def look_away(page):
        other = page.call("Target.createTarget", url="about:blank")
        wait_until("the tab to be hidden", lambda: page.run("document.hidden"))
        page.call("Target.closeTarget", **other)
        page.call("Page.bringToFront")
        wait_until("the tab to be shown", lambda: not page.run("document.hidden"))
        return 0

    expect_the_lamp_to_be_let_go(profile, look_away)


def a_mouse_with_no_button_down_fills_nothing_and_leaves_the_sun(profile):
    with page_with_lamp(profile) as page:
        for key in "pg":
            page.call("Input.dispatchKeyEvent", type="keyDown", key=key)
        wait_until("Fill's choices", lambda: "All alike" in page.text())
        time.sleep(1)
        clock = page.clock()
        bearing = (int(clock[:2]) + int(clock[3:]) / 60 - 12) * math.pi / 12
        for place in [(0, 0.15), (1.16 * math.sin(bearing), -1.16 * math.cos(bearing))]:
            page.mouse("mousePressed", page.pixel_of(*place))
            time.sleep(1)
            page.mouse("mouseMoved", page.pixel_of(0.6, -0.3), button="none")
            time.sleep(2)
            assert " filled" not in page.text() and page.clock() == clock, page.text()
        page.tap(page.pixel_of(0, 0.15))
        wait_until("the next click to fill", lambda: "7,161 filled" in page.text())


def is_served():
    with contextlib.suppress(OSError), urllib.request.urlopen(ADDRESS):
        return True


with running(["stet", "run"], stdout=subprocess.DEVNULL):
    wait_until("the page to be served", is_served)
    for test in [
        a_killed_browser_keeps_a_lamp_stroke, a_hung_tab_is_reported_and_nothing_is_saved_up,
        work_is_kept_once_the_quota_has_room, work_is_kept_once_the_lock_is_granted,
        a_fill_follows_moves_that_were_joined, a_mouse_with_no_button_down_has_no_lamp,
        a_mouse_with_only_its_other_button_down_has_no_lamp,
        a_mouse_that_was_let_go_in_another_tab_has_no_lamp,
        a_mouse_with_no_button_down_fills_nothing_and_leaves_the_sun,
    ]:
        with tempfile.TemporaryDirectory(ignore_cleanup_errors=True) as folder:
            test(folder)
        print("ok:", test.__name__.replace("_", " "))
