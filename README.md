# Overlay catalog

A web catalog of boards and overlays, which shows which of them work together before you solder
anything. Contributors sign up and upload files, and anyone can browse.

A stack is a board and some overlays in order, and a pairing is a stack with one overlay. It's
compatible when every reference resolves to a label on the board or on an earlier overlay, and no
pin group is claimed twice, counting the board's claims.

## Running it

    stet build
    tmp/main

Then open http://127.0.0.1:8080. `HOST` and `PORT` change that address, and `DATA` is the folder for
its data, which is data/ by default. In public, put it behind an HTTPS proxy, and set
`STET_BEHIND_PROXY=https` and `HOSTS` to the site's name. The catalog is kept in memory, and one
contributor can use up to about 650 MB, so give a public site a keeper. About 400 MB of that is the
index of labels, so a site from before there were plans may need more memory than it did.

| Page | Shows |
|-|-|
| /boards, /overlays | What's in the catalog |
| /boards/NAME, /overlays/NAME | What a file declares. Add /file to download it |
| /labels/NAME | The boards and overlays that declare a label |
| /matrix | Every board against every overlay, with the reasons in each failed cell |
| /pairings/BOARD/OVERLAY | One verdict, with its unresolved references and contested pin groups |
| /stack?board=B&overlay=X&overlay=Y | The same for a stack, with a form to change it |
| /plan?board=B&overlay=X&overlay=Y | An order for those overlays that works, with any helpers that they need |
| /plan?overlay=X&overlay=Y | The same for every board, 25 to a page |
| /plan?board=B&overlay=X&without=Y | A plan that leaves Y out. It works for every board too |
| /contribute | Forms to sign up, log in, upload a file and remove your own |
| /keeper | For a keeper, the accounts, with forms to approve one, withdraw that and set its password |

/stack and /plan refuse a field whose name has "board", "overlay" or "without" in it, in any case,
unless it's exactly one of that page's own. So a damaged link, with `&amp;overlay=` or `&Without=`,
gets a 400 that names the field. **Any other field is ignored,** since forums add their own to
links. That includes a misspelling such as `overlya=fan`, so check the overlays that the page lists.

The forms work from a shell too:

    printf 'board pi\nlabel i2c1 gpio\nclaim sd\n' > pi.txt
    printf 'overlay logger\nref i2c1 spi0\nclaim sd\n' > logger.txt
    curl -c cookies 127.0.0.1:8080/join -d name=ann -d 'password=a long password'
    curl -b cookies 127.0.0.1:8080/upload -F file=@pi.txt
    curl -b cookies 127.0.0.1:8080/upload -F file=@logger.txt
    curl 127.0.0.1:8080/pairings/pi/logger

## Plans

Give /plan your overlays in any order. A plan is a compatible stack with all of them and up to three
helpers, which are other overlays from the catalog, and with 32 overlays at most. You get the one
with the fewest helpers, and a tie goes to the helpers that come first by name. A stack that already
works keeps its order. To use another helper, find one on its label's page and add it to the form.

To turn a helper down, follow its "Leave out" link, or name it in a "Leave out" field, which is
`without=NAME` in the address. The site plans again as if the catalog didn't have it. You can leave
out up to 32 overlays, and clearing a field lets one back in. Nothing is stored, so it only affects
that address. If you both choose an overlay and leave it out, you get "no plan" and a note on why.

"No plan" means that there's none within those limits. "Gave up" means that the search on that board
reached **its limit of 5,000,000 steps,** so there may or may not be one. A step is about the work
of looking for one name in one file, and only overlays that declare a missing label are tried. It
isn't a limit on time, so one catalog always gives one answer. A search never gives up:
- where no helper is needed, or
- in a catalog of up to 30 overlays that each have up to four labels, claims and references in all,
  on any board, whatever you choose or leave out.

In any other catalog it may. That's likelier with large files, with many overlays chosen, and with
many candidates for each helper. Naming a helper yourself may get you an answer, but it can also
make the search larger, since that overlay may need helpers of its own.

The slowest page of 25 boards that we could build takes about three seconds, with tens of thousands
of candidates. If many that slow are asked for at once, they take longer, and some may get a 429.

## Accounts and keepers

Anyone may sign up. A new account's name has up to 64 ASCII letters, digits, dots, dashes and
underscores, and begins with a letter or a digit. That doesn't stop every look-alike: "ann1" and
"annl" still look alike. Older accounts keep their names, in any script, and can log in.

Sign-up is always open, and no account can be closed. So strangers can make accounts, at about 600
an hour from one address, and each stays on /keeper for good.

A password has at least 8 characters, and can't be a very common one or the account's name, whatever
its case or the spaces around it. That goes for every way of setting one: /keeper gives a 400, and
at startup the site says why and doesn't start. A password that's already set still works.

On a site that has never had a keeper, every account can upload. To make a keeper:

    KEEPER_NAME=kim KEEPER_PASSWORD='a long password' tmp/main

Starting with that name again changes nothing, and a new name adds another keeper. If the name is an
ordinary account's, the site refuses to start. From then on, with or without those settings, only
keepers and the accounts that they approve on /keeper can upload or replace a file. Every account
starts unapproved, older ones too. Its files stay on show, and it can still remove them.

On /keeper, a keeper can also give an account a new password, which ends the old one and all of its
sessions. Its files and its approval stay. No keeper's account can be changed there.

If a keeper's own password is forgotten or stolen, restart the site with a new one:

    KEEPER_RESET=yes KEEPER_NAME=kim KEEPER_PASSWORD='another long password' tmp/main

That ends their old password and their sessions. It does so at each start, so unset `KEEPER_RESET`
afterward. If it has another value, the name isn't a keeper's, or the password is missing or would
fail at sign-up, the site changes nothing, says why, and doesn't start.

**A keeper can take over an account by setting its password,** so choose keepers whom you trust. That
is how a bad file is taken down: set its owner's password, log in as them, and remove it. Logged in
as themselves, keepers can't replace or remove another's file. If the server's memory is already
full, setting a password gets a 503, so first restart it with more, as by raising `STET_MEMORY`.

## The file format

    # A clock on the first I2C bus.
    overlay rtc-hat
    title Real-time clock
    label rtc
    claim gpio4
    ref i2c1 gpio

| Line | Means |
|-|-|
| `board NAME` or `overlay NAME` | What the file describes. It comes first, and is the only required line |
| `title WORDS` | A title of up to 200 characters, at most once |
| `label NAME…` | Labels that it declares |
| `claim NAME…` | Pin groups that it claims |
| `ref NAME…` | Labels that it expects to find |

A file is UTF-8 text of up to 256 KiB, with up to 2,000 labels, claims and references in all. The
last three kinds of line can be repeated. A word that begins with `#` starts a comment. A name has
up to 64 ASCII letters, digits, dots, dashes and underscores, begins with a letter or a digit, and
ignores case. Keywords are in lower case. Not even a comment may have a control character other than
a tab, or a mark that changes the direction of text. Anything else refuses the whole file, with the
number of its first bad line.

So does `label`, `claim` or `ref` among a line's names, as in `label rtc claim gpio4`. Start a new
line there, or write the word in capitals if it's meant as a name. A file that was accepted before
this rule stays as it is, with that word as one of its names, and so do its verdicts.

Pin groups match by name alone: `gpio4` and `gpio_4` are different groups, and so are two groups
that share a pin. Overlays that claim them are shown as compatible.

## What's proved, and what's tested

**Proved,** for every input. These limits apply to all of the proofs:
- They stop where the HTML is made. A page is proved to be given the right answer, but its words,
  links and forms are only tested.
- They trust Stet's libraries to handle text, keep the data and files, and tell who is logged in and
  whether they're a keeper.
- They don't promise that a request finishes. It could still crash or run out of time.

The rules:
- **Reading a file.** A file is read exactly when it follows the format above, and otherwise its
  first bad line is named. Its kind, name, title, labels, claims and references are read as written,
  with none lost or made up. The limit of 256 KiB is only tested. src/file_format.stet spells out
  the format for this proof.
- **Storing it.** Only a file that follows the format is stored, and an upload is only accepted once
  it's stored. The catalog then has the file that you sent, and what's written in it, under its kind
  and name. Saving or removing one file changes no other. Files that an older version of the site
  stored aren't checked again.
- **Owners.** Only someone who's logged in as you can replace or remove your file. That includes a
  keeper who has set your password.
- **Approval.** A site that has recorded a keeper has one for good, and then only keepers and
  approved accounts can add or replace a file. Only a keeper changes who is approved, and that
  changes no file. That starting with `KEEPER_NAME` makes that record, and that each button acts on
  its own row's account, are only tested.
- **Passwords.** After sign-up, a password is only set by the form on /keeper, or by the reset at
  startup. Neither changes a file or an approval. The reset only applies to a keeper's account, and
  no request can run it. The rest is only tested: that only keepers can use the form, that it
  refuses a keeper's account, that the reset follows its settings, and that the old password and
  sessions end. Refusing a weak password is only tested too, by comparing each way of setting one
  with sign-up, on generated passwords.
- **Accounts' names.** Nobody signs up under a name with anything but ASCII letters, digits, dots,
  dashes and underscores. The rest of the rule, that a good name is accepted, and that a keeper's
  name follows it too are only tested.
- **Verdicts.** A stack is compatible exactly when every reference resolves and no pin group is
  claimed twice. Otherwise its verdict has every unresolved reference and every contested claim,
  each once, and no false ones. Each later claim on a pin group is reported against the first.
- **Pages.** A pairing's page gets the verdict on the board and overlay in its address, and a
  stack's page on all that's in its form, in that order. A cell of the matrix gets the same verdict
  and reasons as its pairing's page, provided that the cache is right.
- **The matrix's cache.** What's put in it is right, and never goes out of date, as long as files
  with the same SHA-256 say the same thing. That it gives back what was put in is only tested.
- **Plans.** A plan is a compatible stack from the catalog, with every overlay that you chose and
  none that you left out. It has up to three helpers and 32 overlays at most, each once, and no such
  plan has fewer helpers. "No plan" means that there's none within those limits. A board's row and
  its own page get the same answer. Which of several equally small plans you get, and in which
  working order, are only tested.
- **Giving up.** A search never gives up if your overlays can work by themselves, or in a catalog of
  up to 30 overlays with up to four labels, claims and references each. How far it gets in any other
  catalog is only tested.

**Checked on every change:** a contributor has at most 1,000 files. The rules about owners and
approval are checked then too, as well as being proved.

**Only tested:**
- That pages put their verdicts and reasons into the right words, rows and columns, that the matrix
  has every pairing, and that an entry's page and its download show what's stored. Two contributors'
  generated uploads and removals, with crashes and power failures in between, are compared with a
  plain model after each step, both without a keeper and with one who changes their approvals and
  passwords. So is every page of a large matrix, as its files change.
- A plan's ties and order, against a model that tries every set of helpers on thousands of generated
  catalogs. That its page and its row put it into the right words, with the helpers' marks, the
  reasons for "no plan" and the links. What a label's page lists.
- That leaving overlays out gives the same answer as a catalog without them, even in where the
  search gives up. The "Left out:" line, and that visitors who leave out different overlays at the
  same time change nothing for each other.
- That a page of plans takes under five seconds. test/largest_plans.py times the built server on the
  catalogs that make each part of the search slowest.
- Splitting a stack's or a plan's address into its fields, refusing a mangled one, and that every
  kind of address ignores a name's case.
- That a page is made from the latest version of the catalog.
- That a good upload is accepted, that every page is the same after a refused one, and that an
  accepted one survives crashes, power failures and disk faults.
- Uploads, removals, downloads and views of the matrix or a plan that happen at the same time, and
  uploads and logins that race with a keeper's withdrawal or new password.
- Accounts, the keeper's settings, paging, and the largest files, stacks, matrix pages, number of
  files and page of accounts. test/largest.py sends the largest to the built server.
- That data from before there were keepers still opens, and that a file which today's format would
  refuse stays as it was. test/upgrade.py tries both.
