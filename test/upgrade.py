#!/usr/bin/env python3
"""Gives a keeper to a site whose data was written before there were keepers or a rule for names.

The fixture is the data folder of that program, after José signed up and uploaded `board pi`.
"""
import pathlib
import tarfile

from client import call, form_for, post, start, upload


def log_in(name, password):
    assert post("/login", name=name, password=password) == 200


def main():
    with tarfile.open(pathlib.Path(__file__).parent / "fixtures/before_keepers.tar.gz") as old:
        old.extractall()

    server = start(KEEPER_NAME="kim", KEEPER_PASSWORD="kim password")
    try:
        page = call("/boards/pi")[1]
        assert "Uploaded by José on 2027-01-07." in page
        assert "<code><a href='/labels/i2c1'>i2c1</a></code>" in page
        assert call("/boards/pi/file") == (200, "board pi\nlabel i2c1\n")
        assert "/boards/pi" in call("/labels/i2c1")[1]
        log_in("José", "a long password")
        assert upload("board pi") == 403
        assert call("/boards/pi")[1] == page

        # He's still waiting when the site starts without the settings.
        server.kill()
        server.wait()
        server = start()
        assert upload("board pi") == 403

        log_in("kim", "kim password")
        assert post(form_for(call("/keeper")[1], "José", "approve")) == 200
        log_in("José", "a long password")
        assert upload("board pi") == 200
        assert call("/boards/pi/file") == (200, "board pi")
    finally:
        server.kill()


main()
