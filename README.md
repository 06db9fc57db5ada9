# Overlay catalog

A web catalog of boards and overlays, which shows which of them work together before you solder
anything. Contributors sign up and upload files, and anyone can browse.

A stack is a board and some overlays in order, and a pairing is a stack with one overlay. It's
compatible when every reference resolves to a label on the board or on an earlier overlay, and no
pin group is claimed twice, counting the board's claims.

## Running it

    stet build
    tmp/main

Then open http://127.0.0.1:8080. `HOST` and `PORT` change that address, and `DATA` is the folder for
its data, which is data/ by default. In public, put it behind an HTTPS proxy, and set
`STET_BEHIND_PROXY=https` and `HOSTS` to the site's name.

| Page | Shows |
|-|-|
| /boards, /overlays | What's in the catalog |
| /boards/NAME, /overlays/NAME | What a file declares. Add /file to download it |
| /matrix | Every board against every overlay, with the reasons in each failed cell |
| /pairings/BOARD/OVERLAY | One verdict, with its unresolved references and contested pin groups |
| /stack?board=B&overlay=X&overlay=Y | The same for a stack, with a form to change it |
| /contribute | Forms to sign up, log in, upload a file and remove your own |

The forms work from a shell too:

    printf 'board pi\nlabel i2c1 gpio\nclaim sd\n' > pi.txt
    printf 'overlay logger\nref i2c1 spi0\nclaim sd\n' > logger.txt
    curl -c cookies 127.0.0.1:8080/join -d name=ann -d 'password=a long password'
    curl -b cookies 127.0.0.1:8080/upload -F file=@pi.txt
    curl -b cookies 127.0.0.1:8080/upload -F file=@logger.txt
    curl 127.0.0.1:8080/pairings/pi/logger

## The file format

    # A clock on the first I2C bus.
    overlay rtc-hat
    title Real-time clock
    label rtc
    claim gpio4
    ref i2c1 gpio

| Line | Means |
|-|-|
| `board NAME` or `overlay NAME` | What the file describes. It comes first, and is the only required line |
| `title WORDS` | A title of up to 200 characters, at most once |
| `label NAME…` | Labels that it declares |
| `claim NAME…` | Pin groups that it claims |
| `ref NAME…` | Labels that it expects to find |

A file is UTF-8 text of up to 256 KiB, with up to 2,000 labels, claims and references in all. The
last three kinds of line can be repeated. A word that begins with `#` starts a comment. A name has
up to 64 ASCII letters, digits, dots, dashes and underscores, begins with a letter or a digit, and
ignores case. Anything else refuses the whole file, with the number of its first bad line.

## What's proved, and what's tested

**Proved,** for every input, trusting the server library's store:
- A stack is judged compatible exactly when every reference resolves and no pin group is claimed
  twice.
- A verdict has every unresolved reference and every contested pin group, and no false ones.
- Each cell that's worked out for the matrix has the verdict and reasons that its pairing gets when
  it's judged alone, and they survive being written as the cache's JSON and read back.
- An upload is stored only after that same file has been parsed without an error.
- No route replaces or removes another contributor's entry.

**Checked on every change:** that last rule again, and the limit on a contributor's files.

**Only tested:**
- That the parser reads the format above, and refuses everything else.
- That pages look up the right files and put their verdicts into the right words and cells, and that
  the cache never shows an old verdict. Generated uploads and removals are compared with a plain
  model after each step.
- That every page is the same after a refused upload, and that an accepted one survives crashes,
  power failures and disk faults.
- Accounts, paging, and the largest files, stacks and matrix pages, which test/largest.py sends to
  the built server.
