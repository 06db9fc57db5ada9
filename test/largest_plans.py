#!/usr/bin/env python3
"""Times the built server's plans on the catalogs that make them slowest.

Most checks share one site, which grows to thousands of overlays, but any of them can run alone.
Each asks for the overlays that it shares with others, and those are uploaded the first time.
"""
from functools import cache

from client import name, names, running, sign_up, upload, view

BOARDS = 25
MAX_SECONDS = 5
uploads = 0


def publish(text):
    global uploads
    if uploads % 1000 == 0:
        sign_up(f"user{uploads}")
    uploads += 1
    assert upload(text) == 200, text[:200]


def check(what, chosen, answer=None, helpers=0, left_out=()):
    """Views a full page of boards, and one board's page. `answer` is none if there's a plan."""
    query = "&".join(f"overlay={overlay}" for overlay in chosen)
    query += "".join(f"&without={overlay}" for overlay in left_out)
    rows = view(f"{what}, on {BOARDS} boards", f"/plan?{query}", MAX_SECONDS)
    page = view(f"{what}, on one", f"/plan?board={name('board', 0)}&{query}", MAX_SECONDS)
    if answer:
        assert rows.count(f"<td>{answer}</td>") == BOARDS and f">{answer}</p>" in page
    else:
        assert rows.count("href='/overlays/") == BOARDS * (len(chosen) + helpers) + len(left_out)
        assert page.count("href='/overlays/") == len(chosen) + helpers + len(left_out)
        assert rows.count("(added)") == BOARDS * helpers and page.count("(added, ") == helpers


def publish_many(prefix, count, body):
    """`body` gives the lines of the overlay with each number. Returns their names."""
    for number in range(count):
        publish(f"overlay {name(prefix, number)}\n{body(number)}")
    return names(prefix, count).split()


def publish_boards():
    """Begins a new site. Each board has the labels that the chain starts from."""
    global uploads
    uploads = 0
    body = f"label {names('c0', 1000)}\nclaim {names('own', 1000)}"
    for number in range(BOARDS):
        publish(f"board {name('board', number)}\n{body}")


@cache
def many_pins():
    """32 overlays, each with 2,000 pin groups of its own."""
    return publish_many("pins", 32, lambda n: f"claim {names(f'g{n}', 2000)}")


@cache
def chain():
    """32 overlays, each of which needs the 1,000 labels of the one before it."""
    links = [names(f"c{number}", 1000) for number in range(33)]
    return publish_many("chain", 32, lambda n: f"label {links[n + 1]}\nref {links[n]}")


def idle_labels(number, count):
    return names(f"i{number}", count)


@cache
def idle():
    """16 overlays, each with 2,000 `idle_labels` of its own."""
    return publish_many("idle", 16, lambda n: f"label {idle_labels(n, 2000)}")


@cache
def wants_clashing_helpers():
    """One overlay that needs p, q and r. 900 declare each, and they all claim one pin group."""
    publish("overlay want\nref p q r")
    for letter in "pqr":
        publish_many(letter, 900, lambda _: f"label {letter}\nclaim {name('busy', 0)}")
    return ["want"]


@cache
def wants_free_helpers():
    """One overlay that needs three labels. 600 declare each, and they claim nothing."""
    labels = [name(letter, 0) for letter in "stu"]
    publish(f"overlay want-free\nref {' '.join(labels)}")
    for letter, label in zip("stu", labels):
        publish_many(letter, 600, lambda _: f"label {label}")
    return ["want-free"]


def check_largest_choices():
    """The limit on steps doesn't cover ordering the chosen overlays. These are the worst cases."""
    check("32 with many pin groups", many_pins())
    check("a chain of 32, backward", chain()[::-1])

    declarers = idle()
    late = publish_many("late", 16, lambda _: f"ref {idle_labels(15, 2000)}")
    check("16 that wait for the last of 16 others", late + declarers)
    check("those 16 with a helper", late, helpers=1)

    needy = publish_many("needy", 32, lambda n: f"ref {names(f'absent{n}', 2000)}")
    check("32 with the most reasons", needy, "no plan")
    check("31 with the most reasons", needy[:31], "no plan")
    check("20 whose labels are all looked up", needy[:20], "gave up")


def check_longest_searches():
    """Each of these spends all of its steps on one kind of work."""
    check("900 helpers for each label, which clash", wants_clashing_helpers(), "gave up")

    want = wants_free_helpers()
    check("600 helpers for each label, which don't", want, "gave up")
    check("the same, with 16 large overlays", want + idle(), "gave up")
    check("the same, with a chain of 28", want + chain()[:28][::-1], "gave up")

    publish("overlay want-pins\nref v w")
    for letter in "vw":
        publish_many(letter, 40, lambda n: f"label {letter}\nclaim {names(f'{letter}{n}', 1998)} z")
    check("helpers with many pin groups", ["want-pins"] + many_pins()[:28], "gave up")

    idle()
    publish("overlay want-refs\nref x")
    publish_many("x", 100, lambda n: f"label x\nref {idle_labels(n % 16, 1998)} absent")
    check("helpers with many references", ["want-refs"], "gave up")


def check_most_candidates():
    """These spend theirs on reading candidates, on merging them, and on last helpers that wait."""
    publish_many("wide", 70, lambda _: f"label {names('wide', 1999)}\nref absent")
    publish_many("way", 1999, lambda n: f"label way\nref {name('wide', n)}")
    publish("overlay want-way\nref way")
    check("70 to read for each of 1,999 labels", ["want-way"], "gave up")

    loops = publish_many("loop", 2, lambda n: f"label loop{n}\nref loop{n}")
    publish_many("pass", 2000, lambda n: f"label loop{n % 2}\nref loop{n % 2}")
    check("2,000 candidates for two labels at once", loops, "gave up")

    publish(f"overlay want-deep\nref {name('deep', 0)}")
    for depth in range(3):
        body = f"label {name('deep', depth)}\nref {name('deep', depth + 1)}"
        publish_many(f"deep{depth}", 1000 if depth == 2 else 100, lambda _: body)
    check("1,000 last helpers that all wait", ["want-deep"], "gave up")


def check_crowd_of_30():
    """30 tiny overlays, where four of the 20 helpers would do, and so no three are enough."""
    labels = names("tiny", 4).split()
    chosen = publish_many("selfish", 10, lambda n: f"label {labels[n % 4]}\nref {labels[n % 4]}")
    publish_many("mend", 20, lambda n: f"label {labels[n % 4]}")
    check("a crowd of 30", chosen, "no plan")


def check_most_left_out():
    """Nor does the limit cover counting the labels of what's left out. These have the most."""
    spare = publish_many("spare", 32, lambda n: f"label {names(f'e{n}', 2000)}")
    backward = chain()[::-1]
    check("a chain of 32, with 32 left out", backward, left_out=spare)
    chosen = wants_free_helpers() + backward[4:]
    check("a long search, with 32 left out", chosen, "gave up", left_out=spare)

    twins = publish_many("twin", 33, lambda _: f"label {names('f', 2000)}")
    publish(f"overlay want-twin\nref {names('f', 2000)}")
    check("32 of 33 equal helpers left out", ["want-twin"], helpers=1, left_out=twins[:32])

    publish(f"overlay want-none\nref {names('e0', 2000)}")
    check("the only helper left out", ["want-none"], "no plan", left_out=spare)


def check_fullest_label():
    wants_clashing_helpers()
    assert view("a full page of a label", "/labels/p", MAX_SECONDS).count("<li>") == 200


def check_small_catalog():
    """The crowd is all that this site has, so README.md promises that its search won't give up."""
    with running(DATA="small"):
        publish_boards()
        check_crowd_of_30()


def check_large_catalog():
    with running(DATA="large"):
        publish_boards()
        check_largest_choices()
        check_longest_searches()
        check_most_candidates()
        check_crowd_of_30()
        check_most_left_out()
        check_fullest_label()


check_small_catalog()
check_large_catalog()
