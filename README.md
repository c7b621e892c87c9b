# seams

Checks the joins between the slices of a vertical comic.
