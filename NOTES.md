# Notes

## Open questions about the spec
- **Can an overlay claim a pin group that the board claims?** The spec's rule names only "two
  overlays", but boards claim pin groups too, and the page of a pairing, which has one overlay,
  names contested pin groups. We take the safer reading: the pin group is contested.
- **What can a board's own reference resolve to?** No overlay is earlier than the board, so only to
  one of the board's labels. A board with any other reference is accepted, and fails every pairing.
- **Who is a contributor?** Anyone who signs up. A name belongs to whoever uploaded it first. There
  are no moderators, so nobody can take down someone else's file.

## Rules that must always hold
1. If the site says compatible, every reference resolves to a label on the board or on an overlay
   earlier in the stack.
2. If the site says compatible, no pin group is claimed twice.
3. If it says incompatible, it names every unresolved reference and every contested pin group, and
   nothing that isn't one.
4. A matrix cell and its pairing's page give the same verdict and the same reasons.
5. An upload that doesn't parse changes nothing that any page shows.
6. Nobody else can replace or remove my file.
7. Once my upload is accepted, it isn't lost, and its pages describe the file that I sent.
