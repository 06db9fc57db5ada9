# Overlay catalog

This is a web catalog for hobbyists who build add-on boards. It tells you which overlays work with
which host boards before you solder anything. Contributors sign up and upload a small text file for
each board or overlay, and anyone can browse.

A file declares labels, claims pin groups, and refers to labels that it expects to find elsewhere. A
stack is a board and some overlays in order, and a pairing is a stack with one overlay. The site's
verdict on a stack is "compatible" when every reference resolves to a label on the board or on an
earlier overlay, and no pin group is claimed twice, counting the board's claims. The site can also
make a plan, which puts your overlays in a working order and adds any others that they need.

## From an empty site to a plan

Build the site and start it. It serves http://127.0.0.1:8080.

    stet build
    tmp/main

You can do the rest in a browser, starting from the Contribute page. To do it from a shell, open a
second one in an empty folder, sign up, and upload a board and two overlays. These commands print
nothing when they work.

    printf 'board pi\nlabel i2c1\n' > pi.txt
    printf 'overlay mux\nref i2c1\nlabel mux0\n' > mux.txt
    printf 'overlay sensor\nref mux0\n' > sensor.txt
    curl -s -c cookies 127.0.0.1:8080/join -d name=ann -d 'password=a long password'
    for name in pi mux sensor; do curl -s -b cookies 127.0.0.1:8080/upload -F file=@$name.txt; done

The answers are web pages, so define a function that prints just their words, and ask whether the
sensor works on the pi.

    show() {
      curl -s "127.0.0.1:8080$1" | awk '{ gsub(/<li>/, "\n- "); gsub(/<p>|<form/, "\n&"); print }' |
        sed '1,/<main>/d; /<form/,$d; s/<[^>]*>//g' | grep .
    }
    show /pairings/pi/sensor

It doesn't, because the sensor refers to `mux0` and the pi doesn't declare that label:

    sensor on pi
    incompatible
    Unresolved references
    - mux0, needed by sensor
    Checked on the board pi, with:
    - sensor
    Look for a plan that works
    Stack more overlays on it

So ask for a plan.

    show '/plan?board=pi&overlay=sensor'

The site finds that the mux declares `mux0`, and puts it ahead of the sensor. In a browser, "Leave
out" and "Check this stack" are links, and the second leads to the verdict "compatible".

    Plan a stack
    On the board pi, use these in this order:
    - mux (added, for mux0) Leave out
    - sensor
    Check this stack

## The pages

| Page | Shows |
|-|-|
| /boards, /overlays | What's in the catalog |
| /boards/NAME, /overlays/NAME | What a file declares. Add /file to download it |
| /labels/NAME | The boards and overlays that declare a label |
| /matrix | Every board against every overlay, with the reasons in each failed cell |
| /pairings/BOARD/OVERLAY | One verdict, with its unresolved references and contested pin groups |
| /stack?board=B&overlay=X&overlay=Y | The same for a stack, with a form to change it |
| /plan?board=B&overlay=X&overlay=Y | An order for those overlays that works, with any helpers that they need |
| /plan?overlay=X&overlay=Y | The same for every board, 25 to a page |
| /plan?board=B&overlay=X&without=Y | A plan that leaves Y out. It works for every board too |
| /contribute | Forms to sign up, log in, upload a file and remove your own |
| /keeper | For a keeper, the accounts, with forms to approve one, withdraw that and set its password |

/stack and /plan refuse a field whose name has "board", "overlay" or "without" in it, in any case,
unless it's exactly one of that page's own. So a damaged link, with `&amp;overlay=` or `&Without=`,
gets a 400 that names the field. **Any other field is ignored,** since forums add their own to
links. That includes a misspelling such as `overlya=fan`, so check the overlays that the page lists.

## The file format

    # A clock on the first I2C bus.
    overlay rtc-hat
    title Real-time clock
    label rtc
    claim gpio4
    ref i2c1 gpio

| Line | Means |
|-|-|
| `board NAME` or `overlay NAME` | What the file describes. It comes first, and is the only required line |
| `title WORDS` | A title of up to 200 characters, at most once |
| `label NAME…` | Labels that it declares |
| `claim NAME…` | Pin groups that it claims |
| `ref NAME…` | Labels that it expects to find |

A file is UTF-8 text of up to 256 KiB, with up to 2,000 labels, claims and references in all. The
last three kinds of line can be repeated. A word that begins with `#` starts a comment. A name has
up to 64 ASCII letters, digits, dots, dashes and underscores, begins with a letter or a digit, and
ignores case. Keywords are in lower case. Not even a comment may have a control character other than
a tab, or a mark that changes the direction of text. Anything else refuses the whole file, with the
number of its first bad line.

So does `label`, `claim` or `ref` among a line's names, as in `label rtc claim gpio4`. Start a new
line there, or write the word in capitals if it's meant as a name.

Pin groups match by name alone: `gpio4` and `gpio_4` are different groups, and so are two groups
that share a pin. Overlays that claim them are shown as compatible.

A contributor can have up to 1,000 files. **An upload with the kind and name of one of your own
files replaces it for good,** without asking, so change the first line when you start from a copy.
Once a file is removed, anyone who may upload can take its name, and a saved address then gives the
verdict on their file.

## Plans

Give /plan your overlays in any order. A plan is a compatible stack with all of them and up to three
helpers, which are other overlays from the catalog, and with 32 overlays at most. You get the one
with the fewest helpers, and a tie goes to the helpers that come first by name. A stack that already
works keeps its order. To use another helper, find one on its label's page and add it to the form.

To turn a helper down, follow its "Leave out" link, or name it in a "Leave out" field, which is
`without=NAME` in the address. The site plans again as if the catalog didn't have it. You can leave
out up to 32 overlays, and clearing a field lets one back in. Nothing is stored, so it only affects
that address. If you both choose an overlay and leave it out, you get "no plan" and a note on why.
If an overlay that you left out is removed from the catalog, the address gets a 404 until you clear
that field.

"No plan" means that there's none within those limits. "Gave up" means that the search on that board
reached **its limit of 5,000,000 steps,** so there may or may not be one. A step is about the work
of looking for one name in one file, and only overlays that declare a missing label are tried. It
isn't a limit on time, so one catalog always gives one answer. A search never gives up:
- where no helper is needed, or
- in a catalog of up to 30 overlays that each have up to four labels, claims and references in all,
  on any board, whatever you choose or leave out.

In any other catalog it may. That's likelier with large files, with many overlays chosen, and with
many candidates for each helper. Naming a helper yourself may get you an answer, but it can also
make the search larger, since that overlay may need helpers of its own.

Helpers come from everyone's files. So any uploader can become the first choice of helper by taking
an early name, and can turn other people's plans into "gave up" by uploading large files.

The slowest page of 25 boards that we could build takes about three seconds, with tens of thousands
of candidates. If many that slow are asked for at once, they take longer, and some may get a 429.

## Accounts and keepers

Anyone may sign up. A new account's name has up to 64 ASCII letters, digits, dots, dashes and
underscores, and begins with a letter or a digit. That doesn't stop every look-alike: "ann1" and
"annl" still look alike.

Sign-up is always open, and no account can be closed. So strangers can make accounts, at about 600
an hour from one address, and each stays on /keeper for good.

A password has at least 8 characters, and can't be a very common one or the account's name, whatever
its case or the spaces around it. That goes for every way of setting one: /keeper gives a 400, and
at startup the site says why and doesn't start.

Contributors can't change their own passwords. So a keeper who sets one knows it for good, and on a
site without a keeper, a leaked password can't be ended.

A keeper is an account that decides who may upload. On a site that has never had one, every account
can upload. To make a keeper, start the site like this:

    KEEPER_NAME=kim KEEPER_PASSWORD='a long password' tmp/main

Starting with that name again changes nothing, and a new name adds another keeper. If the name is an
ordinary account's, the site refuses to start. From then on, with or without those settings, only
keepers and the accounts that they approve on /keeper can upload or replace a file. Every account
starts unapproved, even one that signed up before there was a keeper. Its files stay on show, and it
can still remove them.

On /keeper, a keeper can also give an account a new password, which ends the old one and all of its
sessions. Its files and its approval stay. No keeper's account can be changed there.

If a keeper's own password is forgotten or stolen, restart the site with a new one:

    KEEPER_RESET=yes KEEPER_NAME=kim KEEPER_PASSWORD='another long password' tmp/main

That ends their old password and their sessions. It does so at each start, so unset `KEEPER_RESET`
afterward. If it has another value, the name isn't a keeper's, or the password is missing or would
fail at sign-up, the site changes nothing, says why, and doesn't start.

**A keeper can take over an account by setting its password,** so choose keepers whom you trust.
That is how a bad file is taken down: set its owner's password, log in as them, and remove it.
Logged in as themselves, keepers can't replace or remove another's file.

## Running a public site

`HOST` and `PORT` change the site's address, and `DATA` is the folder for its data, which is data/
by default. In public, put the site behind an HTTPS proxy, and set `STET_BEHIND_PROXY=https` and
`HOSTS` to its name.

The catalog is kept in memory, and one contributor can use up to about 650 MB, of which about 400 MB
is the index of labels. So give a public site a keeper, or one stranger can fill it. Once the memory
is full, uploads get a 507 and setting a password gets a 503. A site that starts with its memory
full may let nobody log in. Restart it with more memory, as by raising `STET_MEMORY`.

The site makes no backups, so stop it and copy its data folder from time to time. Check that each
copy finished: on a copy that was cut short, the site can start with part of its catalog or none,
and only says so in its log.

### Data from older versions

Data that an older version wrote still opens, and today's rules aren't applied to it again:
- An account keeps its name, in any script, and can log in.
- A password that's already set still works, even if it's the account's name.
- A file with `label`, `claim` or `ref` among a line's names stays as it is, with that word as one
  of its names, and so do its verdicts.

A site from before there were plans may need more memory than it did, for the index of labels.

## What's proved

`stet prove --thorough` proves the rules below for every input. All of the proofs have these limits:
- They stop where the HTML is made, so they show that a page is given the right answer.
- They trust Stet's libraries to handle text, keep the data and files, and tell who is logged in and
  whether they're a keeper.
- They don't promise that a request finishes. It could still crash or run out of time.

These are the rules:
- **Reading a file.** Apart from its size, a file is read exactly when it follows the format above,
  and otherwise its first bad line is named. All that it says is read as written, with nothing lost
  or made up.
- **Storing it.** Only a file that follows the format is stored, and an upload is only accepted once
  it's stored. The catalog then has the file that you sent, and what's written in it, under its kind
  and name. Saving or removing one file changes no other. This doesn't cover older versions' files.
- **Owners.** Only someone who's logged in as you can replace or remove your file.
- **Approval.** A site that has recorded a keeper has one for good, and then only keepers and
  approved accounts can add or replace a file. Only a keeper changes who is approved, and that
  changes no file.
- **Passwords.** An account's password is only changed by the form on /keeper or by the reset at
  startup, and neither changes a file or an approval. The reset only applies to a keeper's account,
  and no request can run it.
- **Accounts' names.** Nobody signs up under a name with anything but ASCII letters, digits, dots,
  dashes and underscores.
- **Verdicts.** A stack is compatible exactly when every reference resolves and no pin group is
  claimed twice. Otherwise its verdict has every unresolved reference and every contested claim,
  each once, and no false ones. Each later claim on a pin group is reported against the first.
- **Pages.** A pairing's or a stack's page gets the verdict on just what it was asked about, in that
  order. A cell of the matrix gets the same verdict and reasons as its pairing's page, provided that
  the matrix's cache gives back what was put in, and that files with one SHA-256 say the same thing.
- **Plans.** A plan is a compatible stack from the catalog, with every overlay that you chose and
  none that you left out. It has up to three helpers and 32 overlays at most, each once, and no such
  plan has fewer helpers. "No plan" means that there's none within those limits. A board's row and
  its own page get the same answer.
- **Giving up.** A search never gives up if your overlays can work by themselves, or in a catalog of
  up to 30 overlays with up to four labels, claims and references each.

The limit of 1,000 files isn't proved, but the site checks it on every change to its data. It checks
the rules about owners and approval then too.

## What's only tested

`stet test --thorough --scripts` tests the rest. It compares the pages with a plain model after each
generated upload, removal and crash, and the plans with one that tries every set of helpers.
- **Pages.** Their words, rows, columns, links, forms and paging are only tested. So is that a page
  comes from the latest catalog, that the matrix has every pairing and its cache gives back what was
  put in, and that an entry's page, its download and a label's page show what's stored.
- **Addresses.** Tests cover splitting one into fields, refusing a mangled field, and ignoring case.
- **Uploads.** Tests show that a good one is accepted and one over 256 KiB isn't, that a refused one
  changes no page, and that an accepted one survives crashes, power failures and disk faults.
- **Plans.** Which of several equally small plans you get, and in which order, are only tested. So
  is how far a search gets in a larger catalog, and that leaving overlays out gives the same answer
  as a catalog without them, even in where the search gives up.
- **Passwords.** Tests compare each way of setting one with sign-up, on listed and generated
  passwords. They show that only keepers can use the form, that it refuses a keeper's account, that
  the reset follows its settings, and that the old password and sessions end.
- **Accounts.** Logging in and out is only tested, and so is the rest of the rule for names: that a
  good one is accepted, and that a keeper's follows it too. So is that `KEEPER_NAME` records a
  keeper, and that each button on /keeper acts on its own row's account.
- **Several visitors at once.** Tests run uploads, removals, downloads, the matrix and plans at the
  same time, with different overlays left out. Others race uploads and logins with a keeper's forms.
- **Size and speed.** test/largest.py sends the built server the largest inputs that its limits
  allow. test/largest_plans.py checks that a page of plans takes under five seconds, on the catalogs
  that make each part of the search slowest.
- **Older data.** test/upgrade.py opens data with each of the three things listed above.
