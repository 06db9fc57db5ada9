# Reviews

## 2027-01-07, after "leave an overlay out of a plan"

Two bugs, both small. I found no wrong verdict, wrong plan, lost file or panic.

### Bugs, worst first

**1. A keeper can set an account's password to the account's own name.**
- Input: on a site with a keeper, sign up as `hobbyist42` with a good password, get approved, and
  upload `overlay rtc`. On /keeper, set that account's password to `hobbyist42`.
- Right answer: a 400, and the old password stays. The ticket that added the form (a503cb4) asks for
  "the same rules as at sign-up", and sign-up refuses this one: "the password can't be the name that
  you sign in with". The name is shown with the account's files, so it's a stranger's first guess.
- What it did: a 200, "The password was set". A new visitor then logged in with `hobbyist42` as both
  name and password, and replaced rtc.
- Likewise, `KEEPER_NAME=kimberley KEEPER_PASSWORD=kimberley` starts a new site, and that login
  opens /keeper. `KEEPER_RESET=yes` is tested to refuse the same pair.

**2. The search gives up on catalogs that README.md says are within its limit.**
- Input: these files, with a slash between lines, and NN from 00 to 99. Then open
  /plan?board=pi&overlay=relay.

      board pi / label i2c1
      overlay relay / ref xgpio
      overlay expanderNN / label xgpio / ref mux0
      overlay muxNN / label mux0 / ref bus
      overlay shifterNN / label bus / ref i2c1

- Right answer: shifter00, mux00, expander00, relay, which /stack calls compatible. README.md says
  "With small files, the limit is enough for three helpers with 100 candidates each", and the ticket
  (04fd9f3) has README.md give the limit.
- What it did: "gave up", and it does so from 90 candidates each.
- It can be much sooner. With one overlay that needs three labels, and 40 candidates for each, it
  gave up when all but the last candidate for the third label needed a label that nothing declares.
  On `board pico / label i2c0`, the chain above says "gave up" in place of "no plan" from 30 each.
  Each of these pages took about 0.01 s, of the five that are allowed.

### For the owner to decide

README.md, NOTES.md or a ticket allows each of these. I tried them, and each could hurt a user.
- **A misspelled or misplaced claim gives "compatible".** Overlays that claim `gpio4` and `gpio_4`
  stack with no warning. So does one that says `label rtc claim gpio4` on one line, since that
  declares three labels and claims nothing.
- **Any uploader can become the first choice of helper.** `overlay 0 / label mux0` took the place of
  a real mux in a plan, since it's first by name. Once a file is removed, another account can take
  its name, and a saved /stack address then gives the verdict on the new file.
- **Without a keeper, one stranger can fill the site.** With `STET_MEMORY` at 200 MB, 474 large
  files from one account got another's one-line upload a 507. `ann1` and `annl` can both sign up.
- **Rule 15's five seconds only hold for a few slow pages at a time.** With 40 at once, which needs
  no account, the last took 12 s on four cores. Other pages stayed quick.
- **A saved plan stops working when an overlay that it leaves out is removed.** It gets the 404
  until that field is cleared, though the plan itself would be the same.

### What I tried

All of it was on the built server, over HTTP.
- 500 random catalogs against a brute-force planner of my own, with restarts: 12,000 rows, each
  row's own page, "Leave out" links followed to the end, the form's fields, the link to /stack, and
  21,000 cells of the matrix. All agreed.
- 32 chosen and 32 left out with names of 64 characters, hundreds of repeats and blanks, and odd
  text in addresses, files, file names and passwords. Files of 256 KiB and a byte more, a form cut
  short or with two files, the same file twice, and the 1,001st file.
- New slow catalogs, with up to 2,000,000 labels. The slowest page of 25 boards took 0.5 s. 1,500
  different pages of a large matrix, during which memory leveled off.
- Strangers, waiting accounts and other sites' forms, on uploads and /keeper. A keeper's reset, a
  second server on the same data, a restart with memory full, and six kills during six
  contributors' uploads.

## 2027-01-07, a second review of the same code

Two more bugs, both in when the search gives up, and both small. The two above are still open. I
found no wrong verdict, wrong plan, lost file or panic.

### Bugs, worst first

**1. The search gives up on a catalog of 18 tiny files, if some of them pass a label through.** This
breaks the same sentence of README.md as bug 2 above, but with 7 candidates in place of 90, so check
a fix against both.
- Input: these files. Then open /plan for pico, with all eight sensors chosen.

      board pico / label i2c0
      overlay hub / label usb
      overlay spi / ref usb / label spi0
      overlay bridge / ref spi0 / label i2c1
      overlay sensorN / ref i2c1                 for N from 1 to 8
      overlay bufferN / ref i2c1 / label i2c1    for N from 1 to 6

- Right answer: hub, spi, bridge and then the sensors, which /stack calls compatible. The three
  helpers have 1, 1 and 7 candidates, and README.md says that the limit is enough for 100 each.
- What it did: "gave up", in under 0.01 s, on its page and in its row. With `without=buffer1`, it
  gives the plan. It gives up from 18 buffers with one sensor, from 9 with four, and from 3 with 20.

**2. Naming a helper can turn a plan into "gave up".**
- Input: the same catalog without spi, with `ref usb` in bridge in place of `ref spi0`, and with 11
  buffers. The eight sensors get a plan, with hub and bridge added. Now choose buffer1 as well,
  which /labels/i2c1 lists.
- Right answer: hub, bridge, the sensors and buffer1, which /stack calls compatible. README.md says
  to pick helpers from a label's page, and that "Naming a helper yourself makes the search smaller".
- What it did: "gave up", with the advice "Try naming some helpers yourself".

### For the owner to decide

I tried each of these but the last, which is from reading the routes. Each could hurt a user.
- **One uploader can spoil other people's plans.** On the ticket's catalog, 29 overlays that each
  declare `xgpio` and have 1,999 references turned relay's plan on pi into "gave up". They came last
  by name, and none could ever be in a plan. README.md allows it: "Large files use it up sooner".
- **A copied file can destroy its original.** If you copy your `overlay rtc-hat` to describe a fan,
  and forget to change its first line, the upload replaces the clock for good. The form says so, but
  nothing asks first or says afterward that a file was replaced.
- **A mistyped field in an address is ignored.** rtc and fan contest gpio4, yet
  `/stack?board=pi&overlay=rtc&amp;overlay=fan`, which is a link that was escaped twice, says
  "compatible". The page does list rtc alone. Likewise, `Without=mux-a` gives a plan with mux-a.
- **A site that starts with its memory full may let nobody log in.** With 1,000 of the largest files
  and `STET_MEMORY=700M`, the right password got a 507, so only those who were still logged in could
  remove files. A site that filled up while it ran still took logins.
- **README.md says nothing about backups.** With the data's log cut to half, as by a copy that was
  interrupted, the site started with an empty catalog, and only said in its log that it had removed
  352 bytes. That's the server library's way of starting, so I don't count it as a bug.
- **Contributors can't change their own passwords.** So a keeper who rescues an account knows its
  password for good, and without a keeper, a leaked password can't be ended.

### What I tried

All of it was on the built server, over HTTP, and it passed unless it's listed above.
- Data written by two older builds (20031d9 and 06ccd3c), with four kills as the new one first
  started on it. The data's files missing, cut short or with a bit flipped, and its folder behind a
  link. A damaged upload got a 503, and was never sent.
- README.md's figure of 650 MB, through 3,000 replacements and a restart. One file of 256 KiB
  replaced 5,000 times. Logins, removals and a keeper's forms with memory full.
- Slow plans among 30,000 candidates, and beside heavy ordinary traffic. The slowest took 1.6 s on
  four cores and 4.2 s on one. A matrix page of 100,000 reasons, for 16 visitors at once and with
  one who hangs up. With 200 MB of memory, most of those got a 503 or a 507, and the site stayed up.
- Every link through a matrix whose pages end early at different rows, which reached all 11,395
  cells. A label's pages where boards end and overlays begin. Resuming a replaced file's download.
- README.md's settings for a proxy, 150 wrong guesses at a keeper's password, and 16 odd passwords
  at both sign-up and /keeper. Names such as `file`, `remove` and `a..`, and invisible characters.
