#!/usr/bin/env -S python3 -B
"""When its GPU restarts, a browser blanks every canvas. The board has to come back as it was."""
import time

from chromium import open_tab, wait_until

SOFTWARE_GPU = ["--enable-gpu", "--use-angle=swiftshader", "--enable-unsafe-swiftshader",
                "--ignore-gpu-blocklist", "--enable-gpu-rasterization"]
SECONDS_TO_RETRACE = 2.5


def picture(tab):
    for _ in range(3):
        tab.evaluate("new Promise(requestAnimationFrame)")
    return tab.evaluate("document.querySelector('canvas').toDataURL()")


def check_restart(tab, board):
    before = picture(tab)
    tab.evaluate("is_restored = false")
    tab.evaluate("addEventListener('contextrestored', () => is_restored = true, true)")
    tab.call("Browser.crashGpuProcess")
    tab.wait_for("is_restored")
    wait_until(f"{board} is back", lambda: picture(tab) == before)


for width, height in [(700, 400), (360, 640)]:
    with open_tab(*SOFTWARE_GPU) as tab:
        tab.visit("/?apartment=20", width, height)
        check_restart(tab, "the first board")

        tab.key_down(" ")
        tab.wait_for("document.querySelector('.verdict')")
        time.sleep(SECONDS_TO_RETRACE)
        check_restart(tab, "the closing picture")
