#!/usr/bin/env python3
"""Starts the server on data folders that older versions of it wrote."""
import pathlib
import re
import shutil
import tarfile

from client import call, form_for, log_in, post, running, upload


def unpack(fixture):
    shutil.rmtree("data", ignore_errors=True)
    with tarfile.open(pathlib.Path(__file__).parent / f"fixtures/{fixture}.tar.gz") as old:
        old.extractall()


def check_before_keepers():
    """José signed up and uploaded `board pi`, before there were keepers or a rule for names."""
    unpack("before_keepers")
    with running(KEEPER_NAME="kim", KEEPER_PASSWORD="kim password"):
        page = call("/boards/pi")[1]
        assert "Uploaded by José on 2027-01-07." in page
        assert "<code><a href='/labels/i2c1'>i2c1</a></code>" in page
        assert call("/boards/pi/file") == (200, "board pi\nlabel i2c1\n")
        assert "/boards/pi" in call("/labels/i2c1")[1]
        log_in("José", "a long password")
        assert upload("board pi") == 403
        assert call("/boards/pi")[1] == page

    # He's still waiting when the site starts without the settings.
    with running():
        assert upload("board pi") == 403

        log_in("kim", "kim password")
        assert post(form_for(call("/keeper")[1], "José", "approve")) == 200
        log_in("José", "a long password")
        assert upload("board pi") == 200
        assert call("/boards/pi/file") == (200, "board pi")


def check_claim_among_labels():
    """Ann uploaded pi, a fan that claims gpio4, and a clock that would now be refused."""
    unpack("claim_among_labels")
    with running():
        clock = "overlay clock\nlabel rtc claim gpio4"
        log_in("ann", "a long password")
        assert upload(clock) == 422

        page = call("/overlays/clock")[1]
        assert re.findall("href='/labels/([^']*)'", page) == ["rtc", "claim", "gpio4"]
        assert call("/overlays/clock/file") == (200, clock)
        assert ">compatible<" in call("/stack?board=pi&overlay=clock&overlay=fan")[1]


def check_name_as_password():
    """A keeper set hobbyist42's password to "hobbyist42", which would now be refused."""
    unpack("name_as_password")
    with running():
        log_in("hobbyist42", "hobbyist42")
        assert "logged in as hobbyist42" in call("/contribute")[1]


check_before_keepers()
check_claim_among_labels()
check_name_as_password()
