#!/usr/bin/env -S python3 -B
"""In play, all that a player needs is in view on any touch screen, from the smallest up."""
import json
import re

from chromium import open_tab

with open("site/style.css") as styles:
    QUERIES = " ".join(re.findall(r"@media[^{]*", styles.read()))

# Each is like "(width <= 350px)" or "(690px < height <= 830px)".
CONDITIONS = re.findall(r"\([^()]*(?:width|height)[^()]*\)", QUERIES)
assert CONDITIONS and all(re.search(r"\d+px", condition) for condition in CONDITIONS), CONDITIONS


def lengths(side, least):
    """Both sides of each length at which the layout changes, and a spread of others."""
    changes = [int(length) for condition in CONDITIONS if side in condition
               for length in re.findall(r"(\d+)px", condition)]
    spread = [*range(least, 700, 17), *range(700, 1400, 97)]
    return sorted({*spread, *(length + more for length in changes for more in [0, 1] if length >= least)})


def screens(least_width, least_height):
    return [(width, height)
            for width in lengths("width", least_width) for height in lengths("height", least_height)]


ON_ITS_SIDE = [(width, height) for width, height in screens(568, 280) if width > height]
UPRIGHT = [(width, height) for width, height in screens(320, 454) if width <= height]

# A frame is a screen of its own, and far quicker to resize than a window.
FIND_FAULTS = """async (address, has_best, sizes) => {
    const frame = document.body.appendChild(document.createElement('iframe'))
    frame.src = address
    await new Promise(resolve => frame.onload = resolve)
    const page = frame.contentDocument
    while (!page.querySelector('canvas[width]')) await new Promise(requestAnimationFrame)
    if (page.body.innerText.includes('Best') != has_best) throw 'the best was not read'
    if (!frame.contentWindow.matchMedia('(pointer: coarse)').matches) throw 'no touch screen'

    // The words are as long as they get in play, and the red button is as low.
    page.querySelector('.blindfold').ariaPressed = true
    page.querySelector('main').classList.remove('ready')
    page.querySelector('.prompt p').textContent = 'Eyes open. It turns at anything dark.'
    page.querySelector('.total strong').textContent = '99%'
    page.querySelector('.total p span').textContent = '1,088 of 1,099 squares'
    page.querySelectorAll('.bin b').forEach((figure, i) => figure.textContent = ['99%', '50.00 s'][i])

    const parts = [...page.querySelectorAll(`header button, header b, .total strong, .goals,
        .battery b, .bin p, canvas, .prompt p, .blindfold`)]
    const overlap = (a, b) => Math.min(a.right, b.right) - Math.max(a.left, b.left) > 0.1
        && Math.min(a.bottom, b.bottom) - Math.max(a.top, b.top) > 0.1
    const faults = sizes.flatMap(([width, height]) => {
        Object.assign(frame, {width, height})
        const boxes = parts.map(part => part.getBoundingClientRect())
        const hidden = parts.filter((part, i) => {
            const box = boxes[i]
            return box.width == 0 || box.left < 0 || box.top < 0 || box.right > width
                || box.bottom > height || boxes.slice(0, i).some(earlier => overlap(earlier, box))
        })
        const names = hidden.map(part => part.className || part.tagName)
        return names.length ? [`${width}x${height} of ${address}: ${names.join(', ')}`] : []
    })
    frame.remove()
    return faults
}"""

with open_tab("--hide-scrollbars") as tab:
    tab.add_touch_screen()

    # The server's own page for a missing file has the site's origin, and may frame it.
    tab.call("Page.navigate", url=tab.site + "/missing")
    tab.wait_for("document.querySelector('h1')")
    faults, sizes = [], ON_ITS_SIDE + UPRIGHT
    for bests in [[], [[99, 100]]]:
        for address, slot in [("/?apartment=99", "records"), ("/?apartment=99&mode=deep", "deep_records")]:
            tab.evaluate(f"localStorage.{slot} = {json.dumps({'bests': bests})!r}")
            faults += tab.evaluate(f"({FIND_FAULTS})({address!r}, {len(bests)}, {json.dumps(sizes)})")

    assert not faults, f"{len(faults)} of {4 * len(sizes)} went wrong:\n" + "\n".join(faults)
