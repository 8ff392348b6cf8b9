1: 142 357 8 242 93 61
2: 357 142 8 93 242 61
3: 8 142 357 61 242 93
4: 142 357 8 242 61
5: 357 142 8 61 93
