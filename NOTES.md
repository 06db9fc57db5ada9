# Notes

## Open questions about the spec
None.

## Rules that must always hold
1. The site says compatible only if every reference resolves to a label on the board or on an
   earlier overlay, and no pin group is claimed twice, counting the board's claims. If it says
   incompatible, it names every unresolved reference and contested pin group, and nothing else.
2. A matrix cell and its pairing's page give the same verdict and reasons. A board's row and its own
   plan page give the same answer.
3. A plan has every overlay that I chose and none that I left out, and /stack calls it compatible.
   No such plan has fewer helpers, and the site never says "no plan" where there is one.
4. A search never gives up where no helper is needed. Nor does it in a catalog of up to 30 overlays
   that each have up to four labels, claims and references in all, whatever I choose or leave out.
5. One catalog always gives one answer. What I leave out changes nothing that another visitor sees.
6. A page of plans, asked for by itself, answers within five seconds, whatever has been uploaded.
7. /stack and /plan never ignore a field whose name has "board", "overlay" or "without" in it, in
   any case. They obey it or refuse the address, and a refused address shows no verdict or plan.
8. An upload changes nothing that any page shows if it doesn't parse, or if the site has a keeper
   and its account isn't approved. A keeper counts as approved, and a site that has had one has one
   for good.
9. A `label`, `claim` or `ref` line with one of those words, in lower case, among its names is never
   accepted.
10. Once my upload is accepted, it isn't lost, its pages describe the file that I sent, and it keeps
    its meaning. Nobody can replace or remove it unless they're logged in as me, which a keeper can
    only do by setting my password first.
11. Only a keeper can approve an account, withdraw that, or set its password. A keeper's own
    password is only set by starting the site with `KEEPER_RESET=yes`. None of those changes any
    file or verdict.
12. A new account's name, a keeper's too, has only ASCII letters, digits, dots, dashes and
    underscores.
13. No password can be set that sign-up would refuse for that account.

## Other rules
These are the ones that neither SPEC.md nor README.md gives.

Files:
- A file that doesn't parse gets a 422. A line ends with LF or CR LF, and the last may lack its LF.
  U+2028, U+2029 and U+10FE80 to U+10FEFF count as control characters. A byte order mark at the
  start is skipped.
- A name that's repeated in one file counts once. Labels and pin groups are separate from each
  other, and a board and an overlay may share a name.
- An upload under another contributor's kind and name gets a 409.
- An account that's waiting for approval gets a 403 whatever it uploads, even a file that's too
  large or doesn't parse. Its Contribute page has no upload form.

Stacks:
- A board's references resolve only to its own labels. A board with any other reference is accepted,
  and fails every pairing. An overlay's reference doesn't resolve to its own label.
- A stack has 1 to 32 overlays. One may be in it twice, and then contests its own pin groups. Two
  files in a stack may declare the same label.
- A stack with a name that isn't in the catalog gets a 404 and no verdict, unless its board is
  blank. Its form suggests the first 1,000 names of each kind, and accepts any.
- A field's name is judged once its percent escapes are decoded. The 400 names the first field
  that's refused, and has no form. `without` isn't one of /stack's fields.

Plans:
- /plan treats its form as /stack does, but an unknown overlay gets its 404 even without a board. A
  name that's repeated in `overlay` or in `without` counts once, where it's first typed, even toward
  that field's limit of 32.
- To break a tie, each set of helpers is sorted by name, and the one with the earlier name where
  they first differ wins. A search that can't finish says "gave up", even if it has seen some plan.
- A plan's order comes from lining up the chosen overlays as typed, and then the helpers by name,
  and repeatedly taking the first whose references resolve. "No plan" comes with /stack's reasons
  for the chosen overlays in that order, as far as it goes, and then the rest as typed.
- A plan's page marks a helper with each of its labels that a later overlay refers to, even one that
  another file declares too. A board's row only marks it as added.
- "Left out:" lists those names above an answer, in the order first typed. A page with no answer has
  them only in its form.
- Until 32 are left out, the form has one blank "Leave out" field, and each helper's link adds it to
  the end of that list. A board's row has no such link, but its "Details" link and "More boards"
  keep what's left out.

Other pages:
- Pages show a file's names in lower case, however it or an address spells them. A contributor's
  name is shown with their files.
- /labels/NAME lists boards and then overlays, and gets a 200 even if nothing declares the label.
  Labels link there on every page that shows one, except the matrix. Pin groups aren't links.
- /keeper lists the accounts in the order that they joined, and other lists are in order of name.
  Each has 200 to a page.
- A page of the matrix has up to 25 boards and 100 overlays, and links to the rest. It ends early,
  after the row that brings it to 20,000 reasons.

Keepers:
- /keeper and its forms give a 401 to a visitor who's logged out, and a 403 to anyone else who isn't
  a keeper. Its forms give a 403 for a keeper's account.
- A keeper's name ignores case, and an empty setting is unset. The site refuses to start with
  `KEEPER_PASSWORD` by itself, or with a new `KEEPER_NAME` that it can't make a keeper. Without
  `KEEPER_RESET`, it doesn't look at the password if that name is a keeper's already.
