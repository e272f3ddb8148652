
3869817463 9213 12 2 5250
