
4194422995 21548 34 2 6905
