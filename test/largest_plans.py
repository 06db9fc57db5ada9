#!/usr/bin/env python3
"""Times the built server's plans on the catalogs that make them slowest."""
from client import name, names, running, sign_up, upload, view

BOARDS = 25
MAX_SECONDS = 5
uploads = 0


def publish(text):
    global uploads
    if uploads % 1000 == 0:
        sign_up(f"user{uploads}")
    uploads += 1
    assert upload(text) == 200, text[:200]


def check(what, chosen, answer=None, helpers=0, left_out=()):
    """Views a full page of boards, and one board's page. `answer` is none if there's a plan."""
    query = "&".join(f"overlay={overlay}" for overlay in chosen)
    query += "".join(f"&without={overlay}" for overlay in left_out)
    rows = view(f"{what}, on {BOARDS} boards", f"/plan?{query}", MAX_SECONDS)
    page = view(f"{what}, on one", f"/plan?board={name('board', 0)}&{query}", MAX_SECONDS)
    if answer:
        assert rows.count(f"<td>{answer}</td>") == BOARDS and f">{answer}</p>" in page
    else:
        assert rows.count("href='/overlays/") == BOARDS * (len(chosen) + helpers) + len(left_out)
        assert page.count("href='/overlays/") == len(chosen) + helpers + len(left_out)
        assert rows.count("(added)") == BOARDS * helpers and page.count("(added, ") == helpers


def publish_many(prefix, count, body):
    """`body` gives the lines of the overlay with each number. Returns their names."""
    for number in range(count):
        publish(f"overlay {name(prefix, number)}\n{body(number)}")
    return names(prefix, count).split()


def check_largest_choices():
    """The limit on steps doesn't cover ordering the chosen overlays. These are the worst cases."""
    pins = publish_many("pins", 32, lambda n: f"claim {names(f'g{n}', 2000)}")
    check("32 with many pin groups", pins)

    links = [names(f"c{number}", 1000) for number in range(33)]
    chain = publish_many("chain", 32, lambda n: f"label {links[n + 1]}\nref {links[n]}")
    check("a chain of 32, backward", chain[::-1])

    idle = publish_many("idle", 16, lambda n: f"label {names(f'i{n}', 2000)}")
    late = publish_many("late", 16, lambda _: f"ref {names('i15', 2000)}")
    check("16 that wait for the last of 16 others", late + idle)
    check("those 16 with a helper", late, helpers=1)

    needy = publish_many("needy", 32, lambda n: f"ref {names(f'absent{n}', 2000)}")
    check("32 with the most reasons", needy, "no plan")
    check("31 with the most reasons", needy[:31], "no plan")
    check("20 whose labels are all looked up", needy[:20], "gave up")


def check_longest_searches():
    """Each of these spends all of its steps on one kind of work."""
    publish("overlay want\nref p q r")
    for letter in "pqr":
        publish_many(letter, 900, lambda _: f"label {letter}\nclaim {name('busy', 0)}")
    check("900 helpers for each label, which clash", ["want"], "gave up")

    free = [name(letter, 0) for letter in "stu"]
    publish(f"overlay want-free\nref {' '.join(free)}")
    for letter, label in zip("stu", free):
        publish_many(letter, 600, lambda _: f"label {label}")
    check("600 helpers for each label, which don't", ["want-free"], "gave up")
    check("the same, with 16 large overlays", ["want-free"] + names("idle", 16).split(), "gave up")

    backward = names("chain", 28).split()[::-1]
    check("the same, with a chain of 28", ["want-free"] + backward, "gave up")

    publish("overlay want-pins\nref v w")
    for letter in "vw":
        publish_many(letter, 40, lambda n: f"label {letter}\nclaim {names(f'{letter}{n}', 1998)} z")
    check("helpers with many pin groups", ["want-pins"] + names("pins", 28).split(), "gave up")

    publish("overlay want-refs\nref x")
    publish_many("x", 100, lambda n: f"label x\nref {names(f'i{n % 16}', 1998)} absent")
    check("helpers with many references", ["want-refs"], "gave up")


def check_most_candidates():
    """These spend theirs on reading candidates, on merging them, and on last helpers that wait."""
    publish_many("wide", 70, lambda _: f"label {names('wide', 1999)}\nref absent")
    publish_many("way", 1999, lambda n: f"label way\nref {name('wide', n)}")
    publish("overlay want-way\nref way")
    check("70 to read for each of 1,999 labels", ["want-way"], "gave up")

    loops = publish_many("loop", 2, lambda n: f"label loop{n}\nref loop{n}")
    publish_many("pass", 2000, lambda n: f"label loop{n % 2}\nref loop{n % 2}")
    check("2,000 candidates for two labels at once", loops, "gave up")

    publish(f"overlay want-deep\nref {name('deep', 0)}")
    for depth in range(3):
        body = f"label {name('deep', depth)}\nref {name('deep', depth + 1)}"
        publish_many(f"deep{depth}", 1000 if depth == 2 else 100, lambda _: body)
    check("1,000 last helpers that all wait", ["want-deep"], "gave up")


def check_small_catalog():
    """30 tiny overlays, where four of the 20 helpers would do, and so no three are enough."""
    labels = names("tiny", 4).split()
    chosen = publish_many("selfish", 10, lambda n: f"label {labels[n % 4]}\nref {labels[n % 4]}")
    publish_many("mend", 20, lambda n: f"label {labels[n % 4]}")
    check("a crowded small catalog", chosen, "no plan")


def check_most_left_out():
    """Nor does the limit cover counting the labels of what's left out. These have the most."""
    spare = publish_many("spare", 32, lambda n: f"label {names(f'e{n}', 2000)}")
    backward = names("chain", 32).split()[::-1]
    check("a chain of 32, with 32 left out", backward, left_out=spare)
    check("a long search, with 32 left out", ["want-free"] + backward[4:], "gave up", left_out=spare)

    twins = publish_many("twin", 33, lambda _: f"label {names('f', 2000)}")
    publish(f"overlay want-twin\nref {names('f', 2000)}")
    check("32 of 33 equal helpers left out", ["want-twin"], helpers=1, left_out=twins[:32])

    publish(f"overlay want-none\nref {names('e0', 2000)}")
    check("the only helper left out", ["want-none"], "no plan", left_out=spare)


def main():
    with running():
        body = f"label {names('c0', 1000)}\nclaim {names('own', 1000)}"
        for number in range(BOARDS):
            publish(f"board {name('board', number)}\n{body}")
        check_largest_choices()
        check_longest_searches()
        check_most_candidates()
        check_small_catalog()
        check_most_left_out()
        assert view("a full page of a label", "/labels/p", MAX_SECONDS).count("<li>") == 200


main()
