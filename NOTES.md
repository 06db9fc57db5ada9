# Notes

## Open questions about the spec
None.

## Rules that must always hold
1. If the site says compatible, every reference resolves to a label on the board or on an overlay
   earlier in the stack.
2. If the site says compatible, no pin group is claimed twice. One that both the board and an
   overlay claim is contested.
3. If it says incompatible, it names every unresolved reference and every contested pin group, and
   nothing that isn't one.
4. A matrix cell and its pairing's page give the same verdict and the same reasons.
5. An upload that doesn't parse changes nothing that any page shows.
6. Nobody can replace or remove my file unless they're logged in as me. A keeper can only do that by
   setting my password first.
7. Once my upload is accepted, it isn't lost, and its pages describe the file that I sent.
8. On a site with a keeper, an upload by an account that isn't approved changes nothing that any
   page shows. A keeper counts as approved, and a site that has had one has one for good.
9. Only a keeper can approve an account, withdraw that, or set its password. A keeper's own password
   is only set by starting the site with `KEEPER_RESET=yes`. None of those changes any file or
   verdict.
10. A new account's name, a keeper's too, has only ASCII letters, digits, dots, dashes and
    underscores.
11. A plan has every overlay that I chose, and /stack calls it compatible.
12. The site never says "no plan" where there is one without the overlays that I left out, and never
    gives a plan with more helpers than such a plan needs.
13. A board's row and its own plan page give the same answer.
14. A search never gives up where no helper is needed. Nor does it in a catalog of up to 30 overlays
    that each have up to four labels, claims and references in all, whatever I choose or leave out.
    One catalog always gives one answer.
15. A page of plans, asked for by itself, answers within five seconds, whatever has been uploaded.
16. A plan never has an overlay that I left out.
17. What I leave out changes nothing that another visitor sees.
18. No password can be set that sign-up would refuse for that account. One that's already set still
    works.
19. A `label`, `claim` or `ref` line with one of those words, in lower case, among its names is
    never accepted. A file that's already in the catalog keeps its meaning.
20. /stack and /plan never ignore a field whose name has "board", "overlay" or "without" in it, in
    any case. They obey it or refuse the address, and a refused address shows no verdict or plan.

## Other rules
- A board's references resolve only to its own labels. A board with any other reference is accepted,
  and fails every pairing.
- Pin groups match by name alone, so `gpio4` and `gpio_4` are different groups.
- A file's name belongs to its first uploader until it's removed, and then anyone who may upload can
  take it.
- An overlay's reference doesn't resolve to its own label, since it isn't earlier than itself.
- Two files in a stack may declare the same label. A name that's repeated in one file counts once.
- Pages show a name in lower case, however a file or an address spells it.
- Labels and pin groups are separate from each other.
- A stack has 1 to 32 overlays. One may be in it twice, and then contests its own pin groups.
- If several files claim a pin group, each later one is reported against the first.
- A stack with a name that isn't in the catalog gets a 404 and no verdict. Its form suggests the
  first 1,000 names of each kind, and accepts any.
- A field's name is judged once its percent escapes are decoded. The 400 names the first field
  that's refused, and has no form. `without` isn't one of /stack's fields.
- /plan treats its form as /stack does. A repeated overlay counts once, where it's first typed, even
  toward the limit of 32. An unknown overlay gets its 404 with or without a board.
- A plan has the chosen overlays and up to three helpers, each once, and 32 overlays at most. Of the
  sets with the fewest helpers, each sorted by name, it takes the one with the earlier name where
  they first differ. A search that can't finish says "gave up", even if it has seen some plan.
- A plan's order comes from lining up the chosen overlays as typed, and then the helpers by name,
  and repeatedly taking the first whose references resolve. "No plan" comes with /stack's reasons
  for the chosen overlays in that order, as far as it goes, and then the rest as typed.
- A plan's page marks a helper with each of its labels that a later overlay refers to, even one that
  another file declares too. A board's row only marks it as added. There are 25 rows to a page.
- /plan reads `without` as it reads `overlay`, with a limit of 32 of its own. The search then goes
  just as it would if those overlays weren't in the catalog, even in where it gives up.
- An overlay that's both chosen and left out gets "no plan", with a line that names it.
- "Left out:" lists those names above an answer, in the order first typed. A page with no answer has
  them only in its form, which has one blank "Leave out" field until there are 32.
- Until then, each helper on a plan's page has a "Leave out" link, which adds it to the end of that
  list. A board's row has none, but its "Details" link and "More boards" keep what's left out.
- /labels/NAME lists boards and then overlays, and gets a 200 even if nothing declares the label.
  Labels link there on every page that shows one, except the matrix. Pin groups aren't links.
- Uploading a file with the kind and name of one of your own replaces it, and no history is kept.
  If that name is another contributor's, the upload gets a 409. A board and an overlay may share one.
- An account that's waiting for approval gets its 403 whatever it sends, even a file that's too
  large or doesn't parse. Its Contribute page has no upload form.
- A file that doesn't parse gets a 422. A line ends with LF or CR LF, and the last may lack its LF.
  U+2028, U+2029 and U+10FE80 to U+10FEFF count as control characters. A byte order mark at the
  start is skipped.
- A contributor has at most 1,000 files.
- A contributor's name is shown with their files. Anyone may sign up, and an account can't be
  closed.
- A keeper's name ignores case too. Without `KEEPER_RESET`, if it's a keeper's already,
  `KEEPER_PASSWORD` isn't looked at. Otherwise the site refuses to start unless it can make that
  keeper, as when the password is missing or would fail at sign-up. It also refuses
  `KEEPER_PASSWORD` by itself. An empty setting is unset, and that goes for `KEEPER_RESET` too.
- Each start with `KEEPER_RESET=yes` gives the keeper `KEEPER_NAME` the password `KEEPER_PASSWORD`,
  and ends their sessions. It never makes a keeper. With any other value, even `YES`, a name that
  isn't a keeper's, or a password that's missing or would fail at sign-up, the site changes nothing
  and refuses to start.
- /keeper lists the accounts in the order that they joined. It and its forms give a 401 to a visitor
  who's logged out, and a 403 to anyone else who isn't a keeper. Its forms give a 403 for a keeper's
  account. Setting a password gets a 503 while the server's memory is full.
- Other lists are in order of name, 200 to a page. A page of the matrix has up to 25 boards and 100
  overlays, and links to the rest. It ends early, after the row that brings it to 20,000 reasons.
