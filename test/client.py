"""What the scripts share: starting the built server, and calling it as one browser.

It needs the program's path in PROGRAM, a free port in PORT, and that port's address in URL.
"""
import os
import re
import subprocess
import urllib.error
import urllib.parse
import urllib.request

opener = urllib.request.build_opener(
    urllib.request.ProxyHandler({}), urllib.request.HTTPCookieProcessor()
)


def start(**settings):
    server = subprocess.Popen(
        [os.environ["PROGRAM"]], stdout=subprocess.PIPE, env=os.environ | settings
    )
    assert server.stdout.readline().startswith(b"ready")
    return server


def call(path, body=None, headers={}):
    try:
        reply = opener.open(urllib.request.Request(os.environ["URL"] + path, body, headers), None, 60)
    except urllib.error.HTTPError as refusal:
        reply = refusal
    return reply.status, reply.read().decode()


def upload(text):
    body = (
        '--edge\r\nContent-Disposition: form-data; name="file"; filename="part.txt"\r\n\r\n'
        f"{text}\r\n--edge--\r\n"
    )
    headers = {"Content-Type": "multipart/form-data; boundary=edge"}
    return call("/upload", body.encode(), headers)[0]


def post(path, **fields):
    return call(path, urllib.parse.urlencode(fields).encode())[0]


def form_for(page, name, action):
    """The address of a form in an account's row of a keeper's page."""
    row = page.split(f">{name}</th>")[1].split("</tr>")[0]
    return re.search(f'action="([^"]*/{action}[?][^"]*)"', row)[1]
