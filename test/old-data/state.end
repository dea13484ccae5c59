
973916580 6286 16 2 3892
