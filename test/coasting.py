#!/usr/bin/env -S python3 -B
"""A finger that stops the coasting panel sets no slider. In a page test, nothing coasts."""
import time

from chromium import open_tab

# Height fills the panel, so that the finger lands on it however far the panel has gone.
WATCH = """
    height.style.height = '20000px';
    document.querySelector('.sheet').scrollTop = 1000;
    var isMoving = false, wasCaught = false;
    addEventListener('scroll', () => isMoving = true, true);
    addEventListener('scrollend', () => isMoving = false, true);
    addEventListener('pointerdown', () => wasCaught = isMoving, true);
"""


def touch(tab, heights):
    """Draws a finger through these heights, at one a frame, near the slider's left end."""
    start = time.time()
    kinds = ["touchStart"] + ["touchMove"] * (len(heights) - 1)
    for frame, (kind, y) in enumerate(zip(kinds + ["touchEnd"], heights + [None])):
        points = [] if y is None else [{"x": 110, "y": y}]
        tab.call("Input.dispatchTouchEvent", type=kind, touchPoints=points,
                 timestamp=start - (len(heights) - frame) / 60)


with open_tab(390, 800) as tab:
    tab.call("Emulation.setTouchEmulationEnabled", enabled=True)
    tab.call("Emulation.setEmulatedMedia", features=[{"name": "prefers-reduced-motion", "value": "reduce"}])
    tab.visit()
    tab.click("Bands")
    tab.run(WATCH)
    tab.wait_for("!isMoving")

    touch(tab, [780, 720, 660, 600, 540, 480])
    top = tab.run("document.querySelector('.sheet').scrollTop")
    tab.wait_for(f"document.querySelector('.sheet').scrollTop > {top} + 100")
    touch(tab, [600])
    tab.wait_for("!isMoving")
    assert tab.run("wasCaught"), "the panel had stopped before the finger landed"
    assert tab.run("[height.value, localStorage.getItem('egg')]") == ["34", None], "the egg changed"

    # Now that the panel is still, the same touch is a tap.
    touch(tab, [600])
    tab.wait_for("JSON.parse(localStorage.getItem('egg'))?.bands[4].height < 10")
