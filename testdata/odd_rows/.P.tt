An editor's hidden file, which isn't a table.
