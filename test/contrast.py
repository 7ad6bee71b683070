#!/usr/bin/env -S python3 -B
"""With forced colors on, dyes and wax show their colors, and what's chosen is marked and readable.

A page test can't turn forced colors on.
"""
import json
import re
from collections import Counter

from chromium import open_tab

CHOSEN = ":is([aria-pressed=true], [aria-selected=true], .current)"

# Whatever the page's code gives a color, but for its pictures, which a browser leaves alone.
COLORED = "[style*=color]"


def set_theme(tab, scheme, forced):
    features = {"prefers-color-scheme": scheme, "forced-colors": forced, "prefers-reduced-motion": "reduce"}
    tab.call("Emulation.setEmulatedMedia",
             features=[{"name": name, "value": value} for name, value in features.items()])


def each(tab, selector, expression):
    """Works out the expression for each element that shows, which it knows as `it`."""
    return tab.run(f"""[...document.querySelectorAll({json.dumps(selector)})]
        .filter(it => it.checkVisibility()).map(it => {expression})""")


def take_picture(tab):
    """After this, the page's `picture.getImageData` reads what was on the screen."""
    tab.run("Promise.allSettled(document.getAnimations().map(it => it.finished))")
    png = tab.call("Page.captureScreenshot")["data"]
    tab.run(f"""
        var picture = new OffscreenCanvas(innerWidth, innerHeight).getContext('2d');
        createImageBitmap(new Blob([Uint8Array.from(atob('{png}'), it => it.charCodeAt())]))
            .then(it => picture.drawImage(it, 0, 0))""")


def colors_of(tab, selector):
    take_picture(tab)
    return each(tab, selector, """{
        const box = it.getBoundingClientRect();
        return [...picture.getImageData(box.x + box.width / 2, box.y + box.height / 2, 1, 1).data]
    }""")


def lost_colors(tab, scheme, selector, count):
    set_theme(tab, scheme, "none")
    usual = colors_of(tab, selector)
    set_theme(tab, scheme, "active")
    forced = colors_of(tab, selector)
    assert len(usual) == count and all(alpha == 255 for *_, alpha in usual), (selector, usual)
    if lost := sum(one != other for one, other in zip(usual, forced, strict=True)):
        yield f"{lost} of {count} {selector} lose their color"


def pixels_of(tab, selector, margin=0):
    return each(tab, selector, f"""{{
        const {{ x, y, width, height }} = it.getBoundingClientRect(), margin = {margin};
        const image = picture.getImageData(x - margin, y - margin, width + 2 * margin, height + 2 * margin);
        return [...new Uint32Array(image.data.buffer)]
    }}""")


def contrast(one, other):
    """The ratio that WCAG defines, of two pixels with red in the lowest byte."""
    def luminance(pixel):
        shares = [(pixel >> shift & 0xff) / 255 for shift in (0, 8, 16)]
        red, green, blue = (it / 12.92 if it <= 0.04045 else ((it + 0.055) / 1.055) ** 2.4 for it in shares)
        return 0.2126 * red + 0.7152 * green + 0.0722 * blue + 0.05

    return max(luminance(one), luminance(other)) / min(luminance(one), luminance(other))


def faint_words(tab):
    """The words in anything chosen that don't stand out from what's behind them."""
    selector = f"{CHOSEN}, {CHOSEN} :not(svg *, canvas)"
    take_picture(tab)
    inks = each(tab, selector, """[
        [[...it.childNodes].map(node => node.nodeType == Node.TEXT_NODE ? node.data : '').join('').trim(),
            getComputedStyle(it).color],
        [getComputedStyle(it, '::before').content.replace(/^none$/, ''), getComputedStyle(it, '::before').color],
    ].filter(([words]) => words)""")
    for ink, pixels in zip(inks, pixels_of(tab, selector), strict=True):
        for words, color in ink:
            red, green, blue = map(int, re.findall(r"\d+", color)[:3])
            behind = Counter(pixels).most_common(1)[0][0]
            if contrast(red | green << 8 | blue << 16, behind) < 4.5:
                yield f"faint: {words}"


def unmarked_choices(tab):
    """The chosen things whose mark shows less than a line all round them, 2 pixels wide, would."""
    each(tab, CHOSEN, "it.toggleAttribute('data-chosen')")
    things = each(tab, CHOSEN, "[it.ariaLabel ?? it.innerText.split('\\n')[0], it.offsetWidth, it.offsetHeight]")
    take_picture(tab)
    marked = pixels_of(tab, "[data-chosen]", margin=3)
    each(tab, CHOSEN, "[it.ariaPressed = it.ariaSelected = null, it.classList.remove('current')]")
    take_picture(tab)
    plain = pixels_of(tab, "[data-chosen]", margin=3)
    for (name, width, height), one, other in zip(things, marked, plain, strict=True):
        if sum(a != b and contrast(a, b) >= 3 for a, b in zip(one, other)) < 4 * (width + height):
            yield f"unmarked: {name}"


def faults_in(tab, scheme):
    set_theme(tab, scheme, "active")
    for name, colored in [("Guide", 9), ("Start", 0), ("Bands", 36), ("Dyes", 4 + 12)]:
        # The window is tall enough for the whole tab.
        tab.resize(1280, 3600 if name == "Guide" else 900)
        tab.visit()
        tab.click(name)
        tab.click("Step 4: Wax what stays yellow")
        yield from lost_colors(tab, scheme, COLORED, colored)
        yield from faint_words(tab)
        yield from unmarked_choices(tab)

    tab.visit()
    tab.click("Dyes")
    tab.click("Swap Yellow")
    yield from lost_colors(tab, scheme, f"[role=menuitem] {COLORED}", 11)

    # The heavy tool puts a badge on the chosen band.
    tab.visit()
    for name in ["Heavy tool", "Bands", "Bands 3 and 7"]:
        tab.click(name)
    assert each(tab, f"{CHOSEN} .badge", "it.innerText") == ["Simpler"]
    yield from faint_words(tab)
    name, contents = each(tab, f".band{CHOSEN} :is(strong, .contents)", "getComputedStyle(it).color")
    if contents != name:
        yield f"the chosen band's contents are {contents}, and its name is {name}"
    tab.run("localStorage.clear()")


def overflows_in(tab):
    """Forced colors add borders and padding, which the smallest window must have room for."""
    tab.resize(320, 256)
    tab.visit()
    for name in ["Start", "Bands", "Dyes", "Guide"]:
        tab.click(name)
        if any(each(tab, "html, .stage, [role=tablist], .sheet", "it.scrollWidth > it.clientWidth")):
            yield f"{name} scrolls sideways"


with open_tab(1280, 900) as tab:
    faults = [f"{scheme}: {fault}" for scheme in ["light", "dark"] for fault in faults_in(tab, scheme)]
    faults += overflows_in(tab)
    assert not faults, "\n" + "\n".join(dict.fromkeys(faults))
