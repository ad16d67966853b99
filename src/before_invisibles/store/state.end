
2541592344 16868 12 2 6071
