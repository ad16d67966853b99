
2559342645 113538 36 2 5735
