#!/usr/bin/env python3
"""Runs the built server on the largest inputs that its limits allow, and then kills it."""
from client import call, form_for, log_in, name, names, post, running, sign_up, upload, view

MAX_FILE_BYTES = 256 * 1024


def check_largest_files():
    for filler in ["\n", " a", "\nlabel a"]:
        text = ("board filled\nlabel a" + filler * MAX_FILE_BYTES)[:MAX_FILE_BYTES]
        text = text[: text.rindex(filler)].ljust(MAX_FILE_BYTES)
        assert upload(text) == 200
        assert call("/boards/filled/file") == (200, text)
        assert upload(text + " ") == 413


def check_largest_matrix_and_stack():
    for number in range(25):
        assert upload(f"board {name('a', number)}\nlabel {names('label', 2000)}") == 200
        assert upload(f"board {name('dangling', number)}\nref {names('absent', 2000)}") == 200
    for number in range(100):
        assert upload(f"overlay {name('fits', number)}\nref {names('label', 2000)}") == 200
    assert upload(f"overlay {name('greedy', 0)}\nclaim {names('pins', 2000)}") == 200
    assert upload(f"overlay {name('needy', 0)}\nref {names('absent', 2000)}") == 200

    for what in ["a full page of the matrix", "the same page, from the cache"]:
        assert view(what, "/matrix").count(">compatible<") == 25 * 100
    page = view("the row with the most reasons", "/matrix?board=dangling&overlay=needy")
    assert page.count("needed by") == 25 * 4000

    for overlay, reason, count in [("needy", "needed by", 32), ("greedy", "claimed by", 31)]:
        path = f"/stack?board={name('a', 0)}" + f"&overlay={name(overlay, 0)}" * 32
        assert view(f"a stack of 32 {overlay} overlays", path).count(reason) == count * 2000


def check_most_files():
    sign_up("bo")
    for number in range(1000):
        assert upload(f"{'overlay' if number % 2 else 'board'} z{number}") == 200
    assert upload("board one-more") == 409
    assert call("/boards/one-more")[0] == 404

    # At the limit, a contributor can still replace a file, or remove one to make room.
    assert upload("board z0\nlabel new") == 200
    assert call("/boards/z0/remove", b"")[0] == 200
    assert upload("board one-more") == 200


def check_most_accounts():
    for number in range(200):
        sign_up(name("user", number))
    assert upload("board stranger\n#".ljust(MAX_FILE_BYTES, "x")) == 403

    log_in("kim", "kim password")
    page = view("a full page of accounts", "/keeper")
    assert page.count("<th scope='row'>") == 200 and ">bo</th><td>1000</td>" in page

    longest = "é!x" * 1024
    assert post(form_for(page, "bo", "approve")) == 200
    assert post(form_for(page, "bo", "password"), password=longest + "x") == 400
    assert post(form_for(page, "bo", "password"), password=longest) == 200
    log_in("bo", longest)
    assert upload("board z2\n#".ljust(MAX_FILE_BYTES, "x")) == 200


def main():
    with running():
        sign_up("ann")
        check_largest_files()
        check_largest_matrix_and_stack()
        check_most_files()
        before = call("/matrix")

    with running(KEEPER_NAME="kim", KEEPER_PASSWORD="kim password") as server:
        assert call("/matrix") == before
        check_most_accounts()

        server.terminate()
        assert server.wait(15) == 0


main()
