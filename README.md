# letgo

Chooses which retained releases to abandon when they share most of their objects.
