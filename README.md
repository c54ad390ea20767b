# Merging rebuild requests

An HTTP queue that folds bursts of rebuild requests into fewer jobs over a tree of paths.
