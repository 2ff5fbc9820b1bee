This folder has no tables.
