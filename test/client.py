"""What the scripts share: starting the built server, calling it as one browser, and long names.

It needs the program's path in PROGRAM, a free port in PORT, and that port's address in URL.
"""
import contextlib
import os
import re
import subprocess
import time
import urllib.error
import urllib.parse
import urllib.request

opener = urllib.request.build_opener(
    urllib.request.ProxyHandler({}), urllib.request.HTTPCookieProcessor()
)


@contextlib.contextmanager
def running(**settings):
    """Starts the server, and kills it when the block ends."""
    server = subprocess.Popen(
        [os.environ["PROGRAM"]], stdout=subprocess.PIPE, env=os.environ | settings
    )
    try:
        assert server.stdout.readline().startswith(b"ready")
        yield server
    finally:
        server.kill()
        server.wait()


def call(path, body=None, headers={}):
    try:
        reply = opener.open(urllib.request.Request(os.environ["URL"] + path, body, headers), None, 60)
    except urllib.error.HTTPError as refusal:
        reply = refusal
    return reply.status, reply.read().decode()


def view(what, path, max_seconds=None):
    """Returns a page, and prints how long it took."""
    began = time.monotonic()
    status, page = call(path)
    seconds = time.monotonic() - began
    print(f"{what}: {len(page):,} characters in {seconds:.3f} s")
    assert status == 200, (what, status)
    assert max_seconds is None or seconds < max_seconds, (what, seconds)
    return page


def upload(text):
    body = (
        '--edge\r\nContent-Disposition: form-data; name="file"; filename="part.txt"\r\n\r\n'
        f"{text}\r\n--edge--\r\n"
    )
    headers = {"Content-Type": "multipart/form-data; boundary=edge"}
    return call("/upload", body.encode(), headers)[0]


def post(path, **fields):
    return call(path, urllib.parse.urlencode(fields).encode())[0]


def sign_up(account):
    assert post("/join", name=account, password="a long password") == 200


def log_in(account, password):
    assert post("/login", name=account, password=password) == 200


def form_for(page, name, action):
    """The address of a form in an account's row of a keeper's page."""
    row = page.split(f">{name}</th>")[1].split("</tr>")[0]
    return re.search(f'action="([^"]*/{action}[?][^"]*)"', row)[1]


def name(prefix, number):
    """A name of the greatest length."""
    return f"{prefix}-{number:04}".ljust(64, "x")


def names(prefix, count):
    return " ".join(name(prefix, number) for number in range(count))
