#!/usr/bin/env python3
"""Runs the built server on the largest inputs that its limits allow, and then kills it.

It needs the program's path in PROGRAM, a free port in PORT, and that port's address in URL.
"""
import os
import subprocess
import time
import urllib.error
import urllib.request

MAX_FILE_BYTES = 256 * 1024
opener = urllib.request.build_opener(
    urllib.request.ProxyHandler({}), urllib.request.HTTPCookieProcessor()
)


def start():
    server = subprocess.Popen([os.environ["PROGRAM"]], stdout=subprocess.PIPE)
    assert server.stdout.readline().startswith(b"ready")
    return server


def call(path, body=None, headers={}):
    try:
        reply = opener.open(urllib.request.Request(os.environ["URL"] + path, body, headers), None, 60)
    except urllib.error.HTTPError as refusal:
        reply = refusal
    return reply.status, reply.read().decode()


def upload(text):
    body = (
        '--edge\r\nContent-Disposition: form-data; name="file"; filename="part.txt"\r\n\r\n'
        f"{text}\r\n--edge--\r\n"
    )
    headers = {"Content-Type": "multipart/form-data; boundary=edge"}
    return call("/upload", body.encode(), headers)[0]


def view(what, path):
    began = time.monotonic()
    status, page = call(path)
    print(f"{what}: {len(page):,} characters in {time.monotonic() - began:.3f} s")
    assert status == 200, (what, status)
    return page


def name(prefix, number):
    return f"{prefix}{number:04}".ljust(64, "x")


def names(prefix):
    return " ".join(name(prefix, number) for number in range(2000))


def check_largest_files():
    for filler in ["\n", " a", "\nlabel a"]:
        text = ("board filled\nlabel a" + filler * MAX_FILE_BYTES)[:MAX_FILE_BYTES]
        text = text[: text.rindex(filler)].ljust(MAX_FILE_BYTES)
        assert upload(text) == 200
        assert call("/boards/filled/file") == (200, text)
        assert upload(text + " ") == 413


def check_largest_matrix_and_stack():
    for number in range(25):
        assert upload(f"board {name('a', number)}\nlabel {names('label')}") == 200
        assert upload(f"board {name('dangling', number)}\nref {names('absent')}") == 200
    for number in range(100):
        assert upload(f"overlay {name('fits', number)}\nref {names('label')}") == 200
    assert upload(f"overlay {name('greedy', 0)}\nclaim {names('pins')}") == 200
    assert upload(f"overlay {name('needy', 0)}\nref {names('absent')}") == 200

    for what in ["a full page of the matrix", "the same page, from the cache"]:
        assert view(what, "/matrix").count(">compatible<") == 25 * 100
    page = view("the row with the most reasons", "/matrix?board=dangling&overlay=needy")
    assert page.count("needed by") == 25 * 4000

    for overlay, reason, count in [("needy", "needed by", 32), ("greedy", "claimed by", 31)]:
        path = f"/stack?board={name('a', 0)}" + f"&overlay={name(overlay, 0)}" * 32
        assert view(f"a stack of 32 {overlay} overlays", path).count(reason) == count * 2000


def check_most_files():
    assert call("/join", b"name=bo&password=a+long+password")[0] == 200
    for number in range(1000):
        assert upload(f"{'overlay' if number % 2 else 'board'} z{number}") == 200
    assert upload("board one-more") == 409
    assert call("/boards/one-more")[0] == 404

    # At the limit, a contributor can still replace a file, or remove one to make room.
    assert upload("board z0\nlabel new") == 200
    assert call("/boards/z0/remove", b"")[0] == 200
    assert upload("board one-more") == 200


def main():
    server = start()
    try:
        assert call("/join", b"name=ann&password=a+long+password")[0] == 200
        check_largest_files()
        check_largest_matrix_and_stack()
        check_most_files()

        before = call("/matrix")
        server.kill()
        server.wait()
        server = start()
        assert call("/matrix") == before

        server.terminate()
        assert server.wait(15) == 0
    finally:
        server.kill()


main()
