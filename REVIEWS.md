# Reviews

## 2027-01-07, after "leave an overlay out of a plan"

Two bugs, both small. I found no wrong verdict, wrong plan, lost file or panic.

### Bugs, worst first

**1. A keeper can set an account's password to the account's own name.**
- Input: on a site with a keeper, sign up as `hobbyist42` with a good password, get approved, and
  upload `overlay rtc`. On /keeper, set that account's password to `hobbyist42`.
- Right answer: a 400, and the old password stays. The ticket that added the form (a503cb4) asks for
  "the same rules as at sign-up", and sign-up refuses this one: "the password can't be the name that
  you sign in with". The name is shown with the account's files, so it's a stranger's first guess.
- What it did: a 200, "The password was set". A new visitor then logged in with `hobbyist42` as both
  name and password, and replaced rtc.
- Likewise, `KEEPER_NAME=kimberley KEEPER_PASSWORD=kimberley` starts a new site, and that login
  opens /keeper. `KEEPER_RESET=yes` is tested to refuse the same pair.

**2. The search gives up on catalogs that README.md says are within its limit.**
- Input: these files, with a slash between lines, and NN from 00 to 99. Then open
  /plan?board=pi&overlay=relay.

      board pi / label i2c1
      overlay relay / ref xgpio
      overlay expanderNN / label xgpio / ref mux0
      overlay muxNN / label mux0 / ref bus
      overlay shifterNN / label bus / ref i2c1

- Right answer: shifter00, mux00, expander00, relay, which /stack calls compatible. README.md says
  "With small files, the limit is enough for three helpers with 100 candidates each", and the ticket
  (04fd9f3) has README.md give the limit.
- What it did: "gave up", and it does so from 90 candidates each.
- It can be much sooner. With one overlay that needs three labels, and 40 candidates for each, it
  gave up when all but the last candidate for the third label needed a label that nothing declares.
  On `board pico / label i2c0`, the chain above says "gave up" in place of "no plan" from 30 each.
  Each of these pages took about 0.01 s, of the five that are allowed.

### For the owner to decide

README.md, NOTES.md or a ticket allows each of these. I tried them, and each could hurt a user.
- **A misspelled or misplaced claim gives "compatible".** Overlays that claim `gpio4` and `gpio_4`
  stack with no warning. So does one that says `label rtc claim gpio4` on one line, since that
  declares three labels and claims nothing.
- **Any uploader can become the first choice of helper.** `overlay 0 / label mux0` took the place of
  a real mux in a plan, since it's first by name. Once a file is removed, another account can take
  its name, and a saved /stack address then gives the verdict on the new file.
- **Without a keeper, one stranger can fill the site.** With `STET_MEMORY` at 200 MB, 474 large
  files from one account got another's one-line upload a 507. `ann1` and `annl` can both sign up.
- **Rule 15's five seconds only hold for a few slow pages at a time.** With 40 at once, which needs
  no account, the last took 12 s on four cores. Other pages stayed quick.
- **A saved plan stops working when an overlay that it leaves out is removed.** It gets the 404
  until that field is cleared, though the plan itself would be the same.

### What I tried

All of it was on the built server, over HTTP.
- 500 random catalogs against a brute-force planner of my own, with restarts: 12,000 rows, each
  row's own page, "Leave out" links followed to the end, the form's fields, the link to /stack, and
  21,000 cells of the matrix. All agreed.
- 32 chosen and 32 left out with names of 64 characters, hundreds of repeats and blanks, and odd
  text in addresses, files, file names and passwords. Files of 256 KiB and a byte more, a form cut
  short or with two files, the same file twice, and the 1,001st file.
- New slow catalogs, with up to 2,000,000 labels. The slowest page of 25 boards took 0.5 s. 1,500
  different pages of a large matrix, during which memory leveled off.
- Strangers, waiting accounts and other sites' forms, on uploads and /keeper. A keeper's reset, a
  second server on the same data, a restart with memory full, and six kills during six
  contributors' uploads.
