1: 142 57 8 242 61 93
2: 57 142 8 93 242 61
3: 8 57 142 61 42 93
4: 142 57 8 242 93 61
5: 57 42 8 61 93
