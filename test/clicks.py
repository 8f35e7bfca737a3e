#!/usr/bin/env python3
"""Clicks and taps every control straight from a field, whose entry shifts the page.

A page test can't list the controls, click a disabled one or count the times that the page prints.
"""
import json
import time

import chromium

# Each click is noted with the control that it reaches and what's been saved, and goes no further.
SPY = """
window.controls = () => [...document.querySelectorAll(
  'button, [role=switch], label:has([role=switch]), .compartment, .pile'
)].filter(it => it.checkVisibility() && !it.closest('.toasts'))
window.reached = event => event.target.closest('button, input, label, .compartment, .pile')
window.spied = new WeakSet()
window.spy = () => controls().filter(it => !spied.has(it)).forEach(it => {
  spied.add(it)
  it.addEventListener('click', event => {
    if (reached(event) != it) return
    clicks.push({is_hers: it == control, saved: localStorage.design})
    event.preventDefault()
    event.stopImmediatePropagation()
  }, true)
})
new MutationObserver(spy).observe(document.body, {childList: true, subtree: true})
spy()

// The browser moves a finger's press from a sliver of floor to the thing that's beside it.
addEventListener('pointerdown', event => {
  if (event.pointerType == 'touch') control = reached(event)
}, true)
"""

# Scrolls to the control, and finds a point near its top or its bottom that nothing covers.
AIM = """(() => {
  document.getAnimations().forEach(it => it.finish())
  control.scrollIntoView({block: 'nearest', inline: 'nearest'})
  const box = control.getBoundingClientRect()
  return [box.top + 5, box.bottom - 5].map(y => [box.x + box.width / 2, y])
    .find(point => control.contains(document.elementFromPoint(...point)))
})()"""


def type_in(tab, label, text):
    tab.run(f"""window.field = document.querySelector('input[aria-label="{label}"]')
      field.focus({{preventScroll: true}}); field.select()""")
    tab.call("Input.insertText", text=text)


def enter(tab, label, text):
    type_in(tab, label, text)
    tab.run("field.blur()")


def click(tab, x, y, let_go_at=None):
    steps = [("mousePressed", x, y), ("mouseReleased", *(let_go_at or (x, y)))]
    for kind, x, y in steps:
        tab.call("Input.dispatchMouseEvent", type=kind, x=x, y=y, button="left", clickCount=1)


def tap(tab, x, y):
    tab.call("Input.dispatchTouchEvent", type="touchStart", touchPoints=[{"x": x, "y": y}])
    tab.call("Input.dispatchTouchEvent", type="touchEnd", touchPoints=[])

    # The click follows the touch by a moment, and begins by taking the focus from the field.
    deadline = time.monotonic() + 5
    while tab.run("document.activeElement == field") and time.monotonic() < deadline:
        time.sleep(0.005)


def choose(tab, text):
    """Makes the button or the switch that has this text the `control`."""
    tab.run(f"""window.control = [...document.querySelectorAll('button, label')]
      .find(it => (it.ariaLabel ?? it.textContent.trim()) == {json.dumps(text)})""")


def press_each_control(tab, press, field, before, typed):
    """Each gets one click, after the entry is taken. If that removes or disables it, none does."""
    enter(tab, field, before)
    tried = 0
    for index in range(tab.run("controls().length")):
        enter(tab, field, before)
        untaken = tab.run(f"window.control = controls()[{index}]; clicks = []; localStorage.design")
        name = tab.run("control.dataset.thing ?? control.ariaLabel ?? control.textContent")
        type_in(tab, field, typed)
        point = tab.run(AIM)
        if not point:
            continue
        press(tab, *point)
        tried += 1
        clicks, saved, is_there = tab.run(
            "[clicks, localStorage.design, control.isConnected && !control.disabled]"
        )
        if saved == untaken:
            yield f"{field} {typed}: a {press.__name__} on {name} didn't take the entry"
        elif clicks != [{"is_hers": True, "saved": saved}] * is_there:
            yield f"{field} {typed}: a {press.__name__} on {name} made {len(clicks)} clicks"
    assert tried >= 10, f"only {tried} controls could be pressed"


def check_every_control(tab, press):
    # These bring up things that are too tall, a set that's too wide, a note and a kerf's fault.
    for step, opener, field, one, other in [
        ("Arrange", None, "Drawer height", "75", "52"),
        ("Arrange", "Edit Forks", "Drawer width", "560", "300"),
        ("Cut", None, "Divider height", "60", "80"),
        ("Cut", "Lay out on boards", "Kerf", "0.2", "4"),
    ]:
        tab.open_cut_step() if step == "Cut" else tab.open()
        if opener:
            choose(tab, opener)
            tab.run("control.click()")
        tab.run(SPY)
        yield from press_each_control(tab, press, field, one, other)
        yield from press_each_control(tab, press, field, other, one)


def check_printing(tab):
    tab.open_cut_step()
    tab.run("""window.printed = []
      window.print = () => printed.push(document.querySelectorAll('.stats dd')[2].textContent)""")
    choose(tab, "Print the templates")

    # The last press is let go somewhere else, which is how to back out of a click.
    for typed, let_go_at in [("80", None), ("60", None), ("90", (700, 20))]:
        type_in(tab, "Divider height", typed)
        click(tab, *tab.run(AIM), let_go_at)
    printed = tab.run("printed")
    if printed != ["72 mm", "60 mm"]:
        yield f"the templates were printed at {printed}"


def check(tab):
    for width, height, press in [(390, 800, tap), (1400, 1200, click)]:
        tab.resize(width, height, is_phone=press is tap)
        yield from check_every_control(tab, press)
    yield from check_printing(tab)


chromium.run(check)
