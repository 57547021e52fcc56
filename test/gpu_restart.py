#!/usr/bin/env -S python3 -B
"""When its GPU restarts, a browser blanks every canvas. The board has to come back as it was."""
from chromium import open_tab, wait_until

SOFTWARE_GPU = ["--enable-gpu", "--use-angle=swiftshader", "--enable-unsafe-swiftshader",
                "--ignore-gpu-blocklist", "--enable-gpu-rasterization"]


def picture(tab):
    for _ in range(3):
        tab.evaluate("new Promise(requestAnimationFrame)")
    return tab.evaluate("document.querySelector('canvas').toDataURL()")


def check_restart(tab, board):
    before = picture(tab)
    tab.evaluate("addEventListener('contextrestored', () => window.is_restored = true, true)")
    tab.call("Browser.crashGpuProcess")
    tab.wait_for("window.is_restored")
    wait_until(f"{board} is back", lambda: picture(tab) == before)


with open_tab(*SOFTWARE_GPU) as tab:
    tab.visit("/", 700, 400)
    check_restart(tab, "the first board")
