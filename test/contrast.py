#!/usr/bin/env -S python3 -B
"""With forced colors on, dyes and wax show their colors. A page test can't turn those on."""
import json

from chromium import open_tab


def set_theme(tab, scheme, forced):
    features = {"prefers-color-scheme": scheme, "forced-colors": forced, "prefers-reduced-motion": "reduce"}
    tab.call("Emulation.setEmulatedMedia",
             features=[{"name": name, "value": value} for name, value in features.items()])


def each(tab, selector, expression):
    """Works out the expression for each element that shows, which it knows as `it`."""
    return tab.run(f"""[...document.querySelectorAll({json.dumps(selector)})]
        .filter(it => it.checkVisibility()).map(it => {expression})""")


def take_picture(tab):
    """After this, the page's `picture.getImageData` reads what was on the screen."""
    tab.run("Promise.allSettled(document.getAnimations().map(it => it.finished))")
    png = tab.call("Page.captureScreenshot")["data"]
    tab.run(f"""
        var picture = new OffscreenCanvas(innerWidth, innerHeight).getContext('2d');
        createImageBitmap(new Blob([Uint8Array.from(atob('{png}'), it => it.charCodeAt())]))
            .then(it => picture.drawImage(it, 0, 0))""")


def colors_of(tab, selector):
    take_picture(tab)
    return each(tab, selector, """{
        const box = it.getBoundingClientRect();
        return [...picture.getImageData(box.x + box.width / 2, box.y + box.height / 2, 1, 1).data]
    }""")


def check_colors_stay(tab, scheme, selector, count):
    set_theme(tab, scheme, "none")
    usual = colors_of(tab, selector)
    set_theme(tab, scheme, "active")
    forced = colors_of(tab, selector)
    assert len(usual) == count and all(alpha == 255 for *_, alpha in usual), (selector, usual)
    lost = sum(one != other for one, other in zip(usual, forced, strict=True))
    assert lost == 0, f"in a {scheme} theme, {lost} of {count} {selector} lose their color"


# The window is tall enough for the whole guide.
with open_tab(1280, 3600) as tab:
    for scheme in ["light", "dark"]:
        set_theme(tab, scheme, "active")
        tab.visit()
        tab.click("Bands")
        check_colors_stay(tab, scheme, ".dyes .blot", 36)
        name, contents = each(tab, ".band[aria-pressed=true] :is(strong, .contents)", "getComputedStyle(it).color")
        assert contents == name, f"the chosen band's contents are {contents}, and its name is {name}"

        tab.click("Guide")
        check_colors_stay(tab, scheme, ".key .blot", 9)

        tab.click("Dyes")
        check_colors_stay(tab, scheme, ".dyes .blot", 12)
        check_colors_stay(tab, scheme, ".bath > .blot", 4)
        tab.click("Swap Yellow")
        check_colors_stay(tab, scheme, "[role=menuitem] .blot", 11)
