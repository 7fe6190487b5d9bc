#!/usr/bin/env python3
"""Listens to the built page's real speaker, in Chromium, and measures the tones that come out.

Stet's page tests can't hear audio, so this is a script. Run it with `stet test --scripts`.
"""
import functools
import http.server
import json
import os
import pathlib
import shutil
import signal
import subprocess
import tempfile
import threading
import time
import unittest

# A dot goes left and a dash goes right.
TREE = "__ETIANMSURWDKGOHVF_L_PJBXCYZQ__54_3___2_______16_______7___8_90"
DOT_MS = 60
LEAD_IN_MS = 300

# Each edge of a tone is found to within half a wave, which is 0.84 ms at 600 Hz.
TOLERANCE_MS = 2

# A fade takes this long to get halfway, at either end of a tone.
HALF_FADE_MS = 1.4

ALL_LETTERS_LEARNED = {
    "ear": {"scores": [{"recent": [True], "heard": 1, "missed": 0}] * 36, "pairs": [], "copies": 1},
    "hand": {},
}


def morse(text, start_ms, speed=20):
    """When each tone should start, and how long it should last, by Farnsworth's method."""
    space_ms = (60_000 // speed - 31 * DOT_MS) // 19
    tones, at, gap = [], start_ms, LEAD_IN_MS
    for word in text.split():
        for letter in word:
            for bit in f"{TREE.index(letter):b}"[1:]:
                length = 3 * DOT_MS if bit == "1" else DOT_MS
                tones.append((at + gap, length))
                at, gap = at + gap + length, DOT_MS
            gap = 3 * space_ms
        gap = 7 * space_ms
    return tones


class Tab:
    """A tab of a headless Chromium, which is worked through its debugging pipe."""

    def __init__(self, address, profile):
        self.address, self.last_id, self.session = address, 0, {}
        names = [os.environ.get("CHROME_PATH", ""), "chromium", "chromium-browser", "google-chrome"]
        chromium = next(filter(None, map(shutil.which, names)), None)
        assert chromium, "Put Chromium on PATH, or name it in CHROME_PATH."

        # Chromium reads the pipe on descriptor 3 and writes it on 4. Its sandbox won't run as root.
        self.process = subprocess.Popen(
            ["sh", "-c", 'exec "$@" 3<&0 4>&1 </dev/null >/dev/null 2>&1', "sh", chromium,
             "--headless", "--no-sandbox", "--disable-background-networking",
             "--remote-debugging-pipe", f"--user-data-dir={profile}"],
            stdin=subprocess.PIPE, stdout=subprocess.PIPE)
        target = self.call("Target.createTarget", url="about:blank")
        self.session = self.call("Target.attachToTarget", **target, flatten=True)
        self.call("Page.enable")
        recorder = pathlib.Path(__file__).with_name("recorder.js").read_text()
        self.call("Page.addScriptToEvaluateOnNewDocument", source=recorder)

    def close(self):
        self.process.terminate()
        self.process.communicate()

    def call(self, method, **params):
        self.last_id += 1
        request = {"id": self.last_id, "method": method, "params": params, **self.session}
        self.process.stdin.write(json.dumps(request).encode() + b"\0")
        self.process.stdin.flush()
        while (reply := self.read()).get("id") != self.last_id:
            pass
        assert "result" in reply, reply
        return reply["result"]

    def read(self):
        message = bytearray()
        while (byte := self.process.stdout.read(1)) != b"\0":
            assert byte, "Chromium has ended."
            message += byte
        return json.loads(message)

    def run(self, script):
        reply = self.call("Runtime.evaluate", expression=script, awaitPromise=True, returnByValue=True)
        assert "exceptionDetails" not in reply, reply
        return reply["result"].get("value")

    def open(self, speed=8, pitch=600, volume=60):
        settings = {"speed": speed, "voice": {"pitch": pitch, "volume": volume}}
        saved = {"settings": json.dumps(settings), "progress": json.dumps(ALL_LETTERS_LEARNED)}
        source = f"Object.assign(localStorage, {json.dumps(saved)})"
        script = self.call("Page.addScriptToEvaluateOnNewDocument", source=source)
        self.call("Page.navigate", url=self.address)
        while self.read().get("method") != "Page.loadEventFired":
            pass
        self.find(".start")
        self.call("Page.removeScriptToEvaluateOnNewDocument", **script)

    def find(self, selector):
        """Waits for an element to be drawn, and returns a script that gives it."""
        element = f"document.querySelector({json.dumps(selector)})"
        while self.run(f"{element} === null"):
            time.sleep(0.01)
        return element

    def click(self, selector):
        self.run(f"{self.find(selector)}.click()")

    def space_bar(self, event):
        self.call("Input.dispatchKeyEvent", type=event, key=" ", code="Space")

    def set_audio_clock(self, ms):
        self.run(f"recorder.nowMs = {ms}")

    def reveal_round(self):
        """Gives up on the copy, and returns the two groups that the page says it played."""
        self.run(f"{self.find('#copy')}.focus()")
        self.call("Input.insertText", text="?")
        self.click(".answer button")
        self.find(".hearings b")
        letters = self.run("[...document.querySelectorAll('.hearings b')].map(b => b.textContent)")
        assert len(letters) == 6, letters
        return "".join(letters[:3] + [" "] + letters[3:])

    def listen(self):
        return self.run("recorder.measure()")


class QuietHandler(http.server.SimpleHTTPRequestHandler):
    def log_message(self, *_):
        pass


class RealSpeaker(unittest.TestCase):
    @classmethod
    def setUpClass(cls):
        handler = functools.partial(QuietHandler, directory=os.environ["SITE"])
        server = http.server.ThreadingHTTPServer(("127.0.0.1", 0), handler)
        cls.addClassCleanup(server.server_close)
        threading.Thread(target=server.serve_forever, daemon=True).start()
        profile = tempfile.mkdtemp()
        cls.addClassCleanup(shutil.rmtree, profile, ignore_errors=True)
        cls.tab = Tab(f"http://127.0.0.1:{server.server_port}/", profile)
        cls.addClassCleanup(cls.tab.close)

    def assert_hears(self, expected, what=""):
        sound = self.tab.listen()
        heard = [(it["start"] - HALF_FADE_MS, it["end"] - it["start"]) for it in sound["tones"]]
        report = f"{what}\nheard    {heard}\nexpected {expected}"
        self.assertEqual(len(heard), len(expected), report)
        for (start, length), (due, due_length) in zip(heard, expected):
            self.assertAlmostEqual(start, due, delta=TOLERANCE_MS, msg=report)
            self.assertAlmostEqual(length, due_length, delta=TOLERANCE_MS, msg=report)
        self.assertLessEqual(sound["hum"], sound["peak"] / 100, "The gaps aren't silent.")
        return sound

    def test_a_dash_lasts_three_dots_and_slowing_stretches_only_the_gaps(self):
        for speed in range(4, 21):
            self.tab.open(speed=speed)
            self.tab.set_audio_clock(5000)
            self.tab.click(".start")
            text = self.tab.reveal_round()
            self.assert_hears(morse(text, 5000, speed), f"{text} at {speed} wpm")

    def test_every_letter_sounds_as_its_code(self):
        self.tab.open()
        expected = []
        for i, letter in enumerate(TREE.replace("_", "")):
            self.tab.set_audio_clock(2000 * i)
            self.tab.click(f'[aria-label^="Hear {letter}:"]')
            expected += morse(letter, 2000 * i)
        self.assert_hears(expected)

    def test_a_new_sound_ends_the_one_before(self):
        self.tab.open()
        self.tab.click('[aria-label^="Hear O:"]')
        self.tab.set_audio_clock(400)
        self.tab.click('[aria-label^="Hear R:"]')
        self.assert_hears([(300, 100)] + morse("R", 400))

    def test_the_key_sounds_for_just_as_long_as_it_is_down(self):
        self.tab.open()
        self.tab.click("[role=tab]:nth-of-type(2)")
        self.tab.find("#key")
        presses = [(1000, 90), (1170, 410)]
        for start, length in presses:
            self.tab.set_audio_clock(start)
            self.tab.space_bar("keyDown")
            self.tab.set_audio_clock(start + length)
            self.tab.space_bar("keyUp")
        self.assert_hears(presses)

    def test_pitch_and_volume_are_heard_and_leave_the_timing_alone(self):
        peaks = []
        for pitch, volume in [(600, 5), (750, 50), (900, 100)]:
            self.tab.open(pitch=pitch, volume=volume)
            self.tab.click('[aria-label^="Hear K:"]')
            sound = self.assert_hears(morse("K", 0))
            self.assertAlmostEqual(sound["tones"][0]["waves"], pitch * 3 * DOT_MS / 1000, delta=1)
            peaks.append(sound["peak"])
        self.assertTrue(0 < peaks[0] < peaks[1] < peaks[2] <= 1, peaks)

    def test_a_volume_of_zero_is_silent(self):
        self.tab.open(volume=0)
        self.tab.click('[aria-label^="Hear K:"]')
        self.assert_hears([])


if __name__ == "__main__":
    # If the page hangs, this ends the script. Chromium then ends too, since its pipe closes.
    signal.alarm(300)
    unittest.main()
