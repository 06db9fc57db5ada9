# Overlay catalog

A web catalog of boards and overlays, which shows which of them work together.
