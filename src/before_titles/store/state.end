
2172246916 18130 15 2 5915
