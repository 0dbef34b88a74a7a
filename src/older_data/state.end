
3798095803 12932 8 5 11178
