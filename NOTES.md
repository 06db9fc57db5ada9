# Notes

## Open questions about the spec
- **Who rescues a keeper?** No keeper's password can be changed, and no keeper can be removed. A
  keeper who forgets theirs can be followed by a new one, but their own files stay frozen, and a
  stolen keeper's account can't be shut. The alternative is a setting that resets or retires one.
- **How many accounts may strangers make?** Anyone may sign up, at 600 an hour from one address, and
  no account can be closed. Each is small, but a flood would bury real newcomers in /keeper. The
  alternative is to let a keeper remove an account that has no files.

## Rules that must always hold
1. If the site says compatible, every reference resolves to a label on the board or on an overlay
   earlier in the stack.
2. If the site says compatible, no pin group is claimed twice. One that both the board and an
   overlay claim is contested.
3. If it says incompatible, it names every unresolved reference and every contested pin group, and
   nothing that isn't one.
4. A matrix cell and its pairing's page give the same verdict and the same reasons.
5. An upload that doesn't parse changes nothing that any page shows.
6. Nobody can replace or remove my file unless they're logged in as me. A keeper can only do that by
   setting my password first.
7. Once my upload is accepted, it isn't lost, and its pages describe the file that I sent.
8. On a site with a keeper, an upload by an account that isn't approved changes nothing that any
   page shows. A keeper counts as approved, and a site that has had one has one for good.
9. Only a keeper can approve an account, withdraw that, or set its password, and none of those
   changes any file or verdict.
10. A new account's name, a keeper's too, has only ASCII letters, digits, dots, dashes and
    underscores.

## Other rules
- A board's references resolve only to its own labels. A board with any other reference is accepted,
  and fails every pairing.
- Pin groups match by name alone, so `gpio4` and `gpio_4` are different groups.
- A file's name belongs to its first uploader until it's removed, and then anyone who may upload can
  take it.
- An overlay's reference doesn't resolve to its own label, since it isn't earlier than itself.
- Two files in a stack may declare the same label. A name that's repeated in one file counts once.
- Pages show a name in lower case, however a file or an address spells it.
- Labels and pin groups are separate from each other.
- A stack has 1 to 32 overlays. One may be in it twice, and then contests its own pin groups.
- If several files claim a pin group, each later one is reported against the first.
- A stack with a name that isn't in the catalog gets a 404 and no verdict. Its form suggests the
  first 1,000 names of each kind, and accepts any.
- Uploading a file with the kind and name of one of your own replaces it, and no history is kept.
  If that name is another contributor's, the upload gets a 409. A board and an overlay may share one.
- An account that's waiting for approval gets its 403 whatever it sends, even a file that's too
  large or doesn't parse. Its Contribute page has no upload form.
- A file that doesn't parse gets a 422. A line ends with LF or CR LF, and the last may lack its LF.
  U+2028, U+2029 and U+10FE80 to U+10FEFF count as control characters. A byte order mark at the
  start is skipped.
- A contributor has at most 1,000 files.
- A contributor's name is shown with their files. An account can't be closed, and only a keeper can
  change its password. A keeper's own can't be changed.
- A keeper's name ignores case too. If it's a keeper's already, `KEEPER_PASSWORD` isn't looked at.
  Otherwise the site refuses to start unless it can make that keeper, as when the password is
  missing or too short. It also refuses `KEEPER_PASSWORD` by itself. An empty setting is unset.
- /keeper lists the accounts in the order that they joined. It and its forms give a 401 to a visitor
  who's logged out, and a 403 to anyone else who isn't a keeper. Its forms give a 403 for a keeper's
  account. Setting a password gets a 503 while the server's memory is full.
- Other lists are in order of name, 200 to a page. A page of the matrix has up to 25 boards and 100
  overlays, and links to the rest. It ends early, after the row that brings it to 20,000 reasons.
